# steady

This library steadies shaky video, such as a garden that was filmed with trembling hands. A Rust program gives it decoded frames and the most border that may be lost, and gets the same frames back with the shake taken out. Decoding, sound and saving are up to that program.

It tracks textured patches, leaves out those on moving subjects, and smooths the camera's shift and roll. Deliberate pans stay. It also takes out the wobble of a rolling shutter, and can level a tilted horizon by an angle that you give. It has only been tried on made-up scenes, and [Limits](#limits) lists the kinds of scene that defeat it.

A few words are used throughout.
- The **allowance** is the most that may be cropped. It's a whole percentage from 0 to 100, for two opposite edges together. So 10% keeps at least 90% of the width and 90% of the height, and can lose 19% of the area.
- A **shot** is a run of frames that are smoothed together. Smoothing **restarts,** and a new shot begins, at a cut or wherever too few patches agree on how the camera moved.
- The **readout** is the time that a camera takes from its top row to its bottom one, as a share of the time between frames. It's negative if the bottom row comes first, as with a phone held upside down, and 0 for a camera that takes all its rows at once.

## Try it
You need `stet` and `cargo`. Run these commands from the top of this project. They build the library, film a made-up garden with a tremor, and steady it with an allowance of 10%. A `.y4m` file is plain decoded video, which players such as mpv and VLC open.
```sh
stet build --lib rust steady.stet -o dist/rust
cd hosts/rust
mkdir -p target
cargo run --release --example shaky_garden > target/shaky.y4m
cargo run --release -- target/shaky.y4m target/steady.y4m 10
```
It prints `frames: 270, shots: 2, cropped: 8.7%, readout: 0.00`. It never replaces a file, so remove the output before you run it again.

A phone reads each picture a row at a time, so a tremor makes the garden wobble like jelly. This films such a clip, and takes the wobble out.
```sh
cargo run --release --example wobbly_garden > target/wobbly.y4m
cargo run --release -- target/wobbly.y4m target/straight.y4m 12
```
It prints `frames: 120, shots: 1, cropped: 10.1%, readout: 0.70`. That's the readout that it worked out for the longest shot. If you know your camera's, give it last. With 0, the clip is only steadied, so you can see the difference.
```sh
cargo run --release -- target/wobbly.y4m target/jelly.y4m 12 0
```
It prints `frames: 120, shots: 1, cropped: 8.2%, readout: 0.00`.

If you held the camera crooked, put `--level` and an angle first, from -10 to 10 degrees. **A positive angle turns the picture clockwise,** so it levels a horizon that rises to the right. This films a hedge that rises by 2°, and levels it as it's steadied.
```sh
cargo run --release --example crooked_garden > target/crooked.y4m
cargo run --release -- --level 2 target/crooked.y4m target/level.y4m 15
```
It prints `frames: 120, shots: 1, cropped: 11.6%, readout: 0.00`. With an allowance of 10% there's room for only 1.5° beside the shake, so it turns by that much, and says so on standard error.

## Call it
Build the crate as above, or with `stet release` in place of `stet build` to ship it, and add `stet_steady = { path = "…/dist/rust" }` to your dependencies.

You go through a clip twice. The library doesn't keep the frames, so you can decode them again for the second pass, as hosts/rust/src/main.rs does.
```rust
use stet_steady::{frame_size, Format, Pixels, Survey};

fn main() -> Result<(), Box<dyn std::error::Error>> {
    let format = Format { width: 1280, height: 720, pixels: Pixels::I420, frames_per_second: 30.0 };
    let frames = vec![vec![128; frame_size(&format)?]; 3]; // Your decoder's frames go here.

    let mut survey = Survey::new(&format)?;
    for frame in &frames {
        survey.add(frame)?;
    }

    let plan = survey.plan(10)?; // Keep at least 90% of the width, and 90% of the height.
    println!("{:.1}% will be cropped", plan.crop()?);
    println!("The first shot's readout is {:.2}", plan.readout(0)?);

    let mut steadied = vec![0; frame_size(&format)?];
    for (index, frame) in frames.iter().enumerate() {
        plan.render(index, frame, &mut steadied)?;
        // Show or encode `steadied` here.
    }
    Ok(())
}
```
- **Frames** are 8-bit gray, RGB, RGBA, I420 or NV12, with no padding between rows, and up to 16,384 pixels each way. The output has the same size and format, so what's kept is enlarged to fill it.
- **Give the rows as the camera read them, before any quarter turn.** If your decoder turns an upright clip for you, turn that off, and turn the frames after `render`.
- **`add`** returns the motion that it measured, which is `None` where smoothing restarts.
- **`plan`** can be called again with another allowance, without measuring again. With an allowance of 0, every frame comes back unchanged, whatever the angle. It works out each shot's readout, and straightens each frame as if it had been taken at the moment of its middle row. `readout` tells the one that it used for a frame.
- **`plan_with_readout(10, 0.7)`** uses your readout for every shot instead. It refuses anything but a number from -1 to 1. With 0, frames are only steadied.
- **`plan_with_level(20, 2.0, None)`** also turns every frame 2° clockwise about its middle. Pass `Some(0.7)` to give a readout too. It refuses an angle that isn't a number from -10 to 10. The angle is never guessed, and an angle of 0 changes no byte of any frame.
- **`level`** returns the angle that the plan turns by. It's yours exactly, unless the allowance had no room for it, or there are no frames. So compare it with your angle, and allow more if it's short.
- **`crop`** returns the most that's lost along any row or column, including what roll, straightening and levelling take. If that's the whole allowance, a larger one may take out more shake, wobble or sway.
- **`render`** can be called in any order, and from several threads. It refuses a frame that doesn't have the checksum of the one that was added at that index, so apply any filters afterward.

## What's proved
These hold for every call that returns, whatever the frames, the readout and the angle.
- **Nothing comes from outside the frame.** Each output pixel's place is inside the source frame, and it's a blend of just the pixels next to that place, no darker or brighter than they are. That's proved of the fast code that really runs. That the blend is bilinear is only tested.
- **The crop never exceeds the allowance.** `render` fills every byte of the output, and loses no more than the allowance along any row or column, counting both ends together, in brightness or in color. With an allowance of 0, each pixel comes from its own place. That `crop` reports what's really lost is only tested.
- **Every frame comes back, in its place.** A survey takes every frame of the right size and counts it once, and its plan has as many frames. `render` succeeds exactly when the buffers have the right size and the frame has the checksum that was recorded at that index. Otherwise it writes nothing, and it never panics. That a different frame has a different checksum is only tested, and rendering each index once is the caller's job.
- **Smoothing restarts where too few patches agree.** `add` reports a motion exactly when it reports that at least 8 patches agree, and at least a fifth of those that count. Every patch that was looked for counts, unless it was marked as being like noise. Marking them and deciding which patches agree, and so noticing a cut, are only tested.

The next three are proved of the plan. That the picture then moves, turns and is straightened as planned is only tested.
- **One shot never drags the next.** From one restart to the next, the motions, the steadying, the readout and the straightening are what they'd be if that shot were the whole clip and were turned as far. Only the zoom and the turn are shared. So a rough shot can still cost the others some of their turn, and its tighter zoom can leave more wobble in them.
- **Every frame has the same zoom and the same turn.** The turn is never the wrong way or more than you asked for, and is 0 if you gave no angle. That it's all you asked for when there's room is only tested.
- **The angle doesn't change any readout that's worked out.** It can still leave less room for straightening, and so more wobble.

**Nothing is straightened without a readout,** nor in a frame with a restart on both sides, and a readout that you give is used for every shot. That's proved only of the step that plans one shot. That it reaches the finished plan, and what `readout` reports, is only tested.

## What's only tested
It's only tested that the shake is measured well, that readouts are worked out right, that the wobble goes, that subjects are ignored, that pans are kept and that calls other than `render` don't panic. It's also only tested that a clip without wobble gets a readout of 0, and that with a readout and an angle of 0, the output is exactly that of steadying alone. Indexes and arithmetic that aren't proved safe are checked at run time, and a failed check reaches Rust as an error.

The tests film made-up scenes with a known camera path, with cuts, moving subjects, brick walls, trellises and plain boards, repeated frames, noise, dim light, changes of exposure, rolling shutters, wide lenses, crooked cameras, and blur up to the limits in the table below. **No footage from a real camera has been tried.** The library's tests are in the .tests files, test/hosts.sh runs those of the Rust caller, test/readme.sh runs the commands under "Try it", and test/release.sh fails if a release does.

To check all of this yourself, run `stet prove --thorough` and then `stet test --thorough --scripts`. NOTES.md has the finer rules, and AGENTS.md says where each part of the code is.

## Limits
The figures are for made-up clips at 720p and 30 frames a second, unless they say otherwise. A tremor of 16 moves the picture by 16 pixels each way. A **jolt** is a change in the picture's speed from one frame to the next, in pixels. Only a lessened turn comes with a warning.

### What it leaves in
- It doesn't remove motion blur or the parallax of walking.
- **Through a wide lens, the corners still move,** because a turn of the hand moves the sides of the picture further than the middle. The lens is worked out from the frames, up to 100° wide, so that the motion is the middle's and the readout is still found. But the corners aren't corrected for it. With a tremor of 16, the middle keeps about 2% of its jolt. The corners keep about 19% at 70°, which is a phone's usual lens, and 39% at 100°. The lens is taken to keep straight lines straight.
- Pixels are taken to be square, and the command ignores a file's aspect. With widescreen DV, about 30% of the roll stays as a wobble, and a turn skews the picture a little.
- Frames are taken to be evenly spaced in time, at up to 1,000 a second.

### Pans and levelling
- **A pan that's too sudden for the border swings back.** The picture first drifts the wrong way, and at the end it overshoots and returns. With an allowance of 10%, that's nothing for a pan of 20 pixels a frame, 24 pixels for one of 60 that lasts a second, and 68 if it lasts a fifth of a second. At 2% it's 14 pixels for the slower pan. Straightening can add about 10 pixels.
- **Levelling takes border,** on top of what the shake takes. At 16:9, upright or not, 1° takes 3%, 2° takes 5.9%, 5° takes 13.5% and 10° takes 23.9%. If the allowance is too small, the turn is lessened for the whole clip, and if the tremor and its wobble need all of it, nothing is turned.
- **A pan that starts at once can lessen the turn too,** and the command then warns. With an allowance of 10%, a tripod that's 2° crooked is levelled in full if it pans at 20 pixels a frame, but by only 1.1° at 40.
- From a crooked camera, a pan of 40 pixels a frame drifts up and down, by 8 pixels at 2° and 21 at 5°. Those figures are for a levelled clip with an allowance of 20%, and it drifts with no angle too.

### Wobble
With a long lens, a tremor of 16 and a readout of 0.7, the corners keep about 3% of their jolt, where steadying alone leaves 40%. That takes the crop from 6.6% to 9%.
- **A readout can't always be worked out,** and is then 0. It takes a shot of at least 14 frames, in which the camera both speeds up and slows down, across or down. A tripod, a steady pan and roll alone aren't enough, so posts still lean in a steady pan unless you give the readout. It's also 0 if there's only a thin strip to track, if one frame in five is a repeat, or if it comes out within 0.1 of 0.
- Working it out takes a tremor of 2 pixels at 30 frames a second, 4 at 60 and 16 at 120. At 240, a tremor of 16 isn't enough.
- A readout over 0.7 can come out up to a fifth short in a violent tremor.
- If the camera shakes in only one direction, and the whole scene really leans in time with it just as a rolling shutter would make it, that's taken for a readout. Near ground, wind and moving subjects weren't, in the clips that were tried. If it happens, give a readout of 0.
- A shot's first and last frames are only partly straightened in a tremor, since there's only one side to tell the camera's speed from.

### Blur and noise
**A long blur can defeat it.** Smoothing restarts at each frame that can't be tracked, and the picture can jump there further than the camera did. The table is of five tested clips at each size, with each frame exposed for its whole time, a tremor of 4 to 8 Hz and an allowance of 15%.

| Tremor, each way | Restarts in 2 seconds | Mean jolt, against the source's | Worst jolt, against the source's |
|-|-|-|-|
| 20 pixels | none | under a tenth | under a quarter |
| 30 pixels | up to 5 | under a fifth | smaller, but only just if restarts come close together |
| 45 pixels | 4 or more | under two thirds | **up to half as large again,** at a restart |

- **The table holds only for those clips.** A pure swing of 5 Hz across and 7 Hz down, blurred in the same way, has 4, 8 and 41 restarts in 2 seconds at 20, 30 and 45 pixels. At 30, its worst jolt grows from 56 pixels to 78.
- At 60 pixels, which was tried by hand, most of the shake stayed, and the worst jolt was up to 1.75 times the source's.
- A jump of more than 10% to 20% of the picture's longer side between two frames, depending on the frame size, can't be tracked, so smoothing restarts there.
- In very noisy footage, a slight tremor stays. Noise that comes in blotches of several pixels, or that lies over soft clouds or a very dim garden, counts against the patches that agree, and so can make smoothing restart.

### Subjects, cuts and overlays
- A subject that has most of the picture when a shot starts, or that stops there, may be taken for the background. Clouds that race by at over 2 pixels a frame can outvote a hedge.
- A subject that moves by less than about 2 pixels a frame can't be told from the background, and may pull the picture by that much. In a strong tremor, one that moves by up to about 4 may take over unnoticed.
- A cut is noticed by the old scene's patches being gone, so a cut to nearly the same view counts as shake. In a thumbnail that's mostly sky, with about 40 patches, about one cut in 300 is missed by chance.
- There's no way to mark an overlay. One with over a fifth of the patches can hide a cut, and may then be taken for the background, so that the shot after it isn't steadied. A banner over the bottom quarter hides a cut from a tripod, but not in a tremor of 16.

### Bricks and boards
**Identical bricks can fool it.** A few levels between the bricks' shades, or a flower bed, are enough to follow a fast pan, though a flower bed in a gale can make smoothing restart.
- With nothing to tell the bricks apart, a slight tremor is followed. But a move of over halfway to the next brick (about 13 pixels, for staggered bricks of 45 by 15) is measured a brick out, and a cut to more of the same wall is missed. A subject that moves just a brick a frame is taken for a pan.
- A wrong brick can also be chosen if the pattern hardly shows through the noise, if its rows are only about 6 pixels high, or if it was drawn with jagged lines.
- Where a wall is blurred past tracking, a large subject in front of it may be followed.

**Plain boards only show how they moved across themselves.** That's enough to tell that a swaying bush in front of them isn't the background, if they fill a fifth of the picture and more of it than the bush does. The motion is then that of a lawn or whatever else there is to track, and smoothing restarts if there's nothing.
- A thin lawn isn't always enough. With 100 rows of it, a swaying bush, a tremor of 16, a readout of 0.7 and a lens of 70°, a third of the frames restart, and over half of the jolt stays.
- Where a subject moves only along the boards and nothing else shows, it's taken for a camera that moves, and is followed. That's whenever it moves across them by less than about a pixel a frame, or two in a strong tremor.
- Boards with a grain of about 3 levels, or with heavy noise, are neither plain nor easy to track, and a motion along them can be wrong.

### Speed
On one core of a recent EPYC, a 1080p I420 frame takes about 2 ms to measure and 2 ms to render, and a 4K one 3 ms and 9 ms. `cargo run --release --example timing` measures the usual cases on your machine.
- Straightening adds about a tenth to the time to render. Levelling by 2° adds about a tenth too, or more at 4K, where 6° can double it.
- An hour at 30 frames a second takes 0.2 s to plan, or up to 0.8 s if the border has no room for all of the wobble and the sway.
- A cut or a badly blurred frame takes longer to measure, since it's tracked again at each smaller size. A frame with much sky or dim garden takes 4 to 8 ms, and one of bricks or trellis about 30 ms at 720p and 60 at 1080p.
