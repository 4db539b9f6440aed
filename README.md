# steady

A library that steadies shaky video, for a Rust program to call. It tracks textured patches, leaves out those on moving subjects, and smooths the camera's shift and roll within the border that you're willing to lose. Deliberate pans stay, a rolling shutter's wobble is taken out, and a tilted horizon is levelled by an angle that you give. Decoding, sound and saving are up to the caller.

## Try it
This films a made-up garden with a tremor, and steadies it with an allowance of 10%. A `.y4m` file is plain decoded video, which players such as mpv and VLC open.
```sh
stet build --lib rust steady.stet -o dist/rust
cd hosts/rust
mkdir -p target
cargo run --release --example shaky_garden > target/shaky.y4m
cargo run --release -- target/shaky.y4m target/steady.y4m 10
```
It prints `frames: 270, shots: 2, cropped: 8.7%, readout: 0.00`. It never replaces a file, so remove the output before you run it again.

A phone reads each picture a row at a time, so a tremor makes the garden wobble like jelly. This films such a clip, and takes the wobble out.
```sh
cargo run --release --example wobbly_garden > target/wobbly.y4m
cargo run --release -- target/wobbly.y4m target/straight.y4m 12
```
It prints `frames: 120, shots: 1, cropped: 10.1%, readout: 0.70`. That's the readout of the longest shot, which is explained below. If you know your camera's, give it last. With 0, the clip is only steadied, so you can see the difference.
```sh
cargo run --release -- target/wobbly.y4m target/jelly.y4m 12 0
```
It prints `frames: 120, shots: 1, cropped: 8.2%, readout: 0.00`.

If you held the camera crooked, put `--level` and an angle first, from -10 to 10 degrees. **A positive angle turns the picture clockwise,** so it levels a horizon that rises to the right. This films a hedge that rises by 2°, and levels it as it's steadied.
```sh
cargo run --release --example crooked_garden > target/crooked.y4m
cargo run --release -- --level 2 target/crooked.y4m target/level.y4m 15
```
It prints `frames: 120, shots: 1, cropped: 11.6%, readout: 0.00`. With an allowance of 10% there's room for only 1.5° beside the shake, so it turns by that much, and says so on standard error.

## Call it
Build the crate as above, or with `stet release` in place of `stet build` to ship it, and add `stet_steady = { path = "…/dist/rust" }` to your dependencies.

You go through a clip twice. The library doesn't keep the frames, so you can decode them again for the second pass, as hosts/rust/src/main.rs does.
```rust
use stet_steady::{frame_size, Format, Pixels, Survey};

fn main() -> Result<(), Box<dyn std::error::Error>> {
    let format = Format { width: 1280, height: 720, pixels: Pixels::I420, frames_per_second: 30.0 };
    let frames = vec![vec![128; frame_size(&format)?]; 3]; // Your decoder's frames go here.

    let mut survey = Survey::new(&format)?;
    for frame in &frames {
        survey.add(frame)?;
    }

    let plan = survey.plan(10)?; // Keep at least 90% of the width, and 90% of the height.
    println!("{:.1}% will be cropped", plan.crop()?);
    println!("The first shot's readout is {:.2}", plan.readout(0)?);

    let mut steadied = vec![0; frame_size(&format)?];
    for (index, frame) in frames.iter().enumerate() {
        plan.render(index, frame, &mut steadied)?;
        // Show or encode `steadied` here.
    }
    Ok(())
}
```
- **Frames** are 8-bit gray, RGB, RGBA, I420 or NV12, with square pixels, no padding between rows, and up to 16,384 pixels each way. The output has the same size and format, so what's kept is enlarged to fill it.
- **`add`** returns the motion that it measured, which is `None` where smoothing restarts.
- **`plan`** can be called again with another allowance, without measuring again. It works out each shot's readout, and `readout` tells the one that it used for a frame.
- **`plan_with_readout(10, 0.7)`** uses your readout for every shot instead, and needs no new measuring either. It refuses anything but a number from -1 to 1. With 0, frames are only steadied.
- **`plan_with_level(20, 2.0, None)`** also turns every frame 2° clockwise about its middle, with no new measuring. Pass `Some(0.7)` to give a readout too. It refuses an angle that isn't a number from -10 to 10. With 0, nothing is turned.
- **`level`** is the angle that the plan turns by. It's yours exactly, unless the allowance had no room for it, or there are no frames.
- **`crop`** is the most that's lost along any row or column, including what roll, straightening and levelling take.
- **`render`** can be called in any order, and from several threads. It refuses a frame that doesn't have the checksum of the one that was added at that index, so apply any filters afterward.

It doesn't remove motion blur or the parallax of walking.

**Through a wide lens, the corners still move.** When a hand turns the camera, the sides of the picture move further than the middle. The lens is worked out from the frames, up to 100° wide, so that the motion is the middle's and the readout is still found. But the corners aren't corrected for it. At 720p with a tremor of 16 pixels, the middle keeps about 2% of its jolt, and the corners keep about 19% at 70°, which is a phone's usual lens, and 39% at 100°.

**Levelling takes border,** on top of what the shake takes. At 16:9, upright or not, 1° takes 3%, 2° takes 5.9%, 5° takes 13.5% and 10° takes 23.9%. The angle is never guessed, and is the same for every frame of every shot.
- **If the allowance is too small, the turn is lessened** for the whole clip, until the tremor and its wobble fit beside it. If they need all of the allowance, nothing is turned. So compare `level` with your angle, and allow more if it's short.
- A bump or a rough shot can't lessen the turn to under a third of the allowance, so long as half of the clip has room for that. The rough part is steadied less instead.

**The readout** is the time from the top row to the bottom one, as a share of the time between frames. It's negative if the bottom row comes first, as with a phone held upside down, and 0 for a camera that takes all its rows at once. Each frame is straightened as if it had been taken at the moment of its middle row. At 720p through a long lens, with a tremor of 16 pixels and a readout of 0.7, the corners keep about 3% of their jolt, where steadying alone leaves 40%. That takes the crop from 6.6% to 9%.
- **Give the rows as the camera read them, before any quarter turn.** If your decoder turns an upright clip for you, turn that off, and turn the frames after `render`.
- **A readout can't always be worked out,** and is then 0. It takes a shot of at least 14 frames, in which the camera both speeds up and slows down, across or down. A tremor of 2 pixels at 720p is enough. A tripod, a steady pan and roll alone aren't, so posts still lean in a steady pan unless you give the readout. It's also 0 if there's only a thin strip to track, if one frame in five is a repeat, or if it comes out within 0.1 of 0.
- A readout over 0.7 can come out up to a fifth short in a violent tremor.
- If the camera shakes in only one direction, and the whole scene really leans in time with it just as a rolling shutter would make it, that's taken for a readout. Near ground, wind and moving subjects weren't, in the made-up clips that were tried. If it happens, give 0.
- A shot's first and last frames are only partly straightened in a tremor, since there's only one side to tell the camera's speed from.
- **The tremor comes first, and its wobble next.** If straightening doesn't fit beside the tremor, it's lessened. A slow sway or the easing of a pan gets only the border that both leave. So if `crop` is the whole allowance, a larger one may take out more wobble or sway.

**Identical bricks can still fool it,** with no warning. Before a wall or a trellis, the motion is the one that the whole picture fits, and smoothing restarts if there's none. A few levels between the bricks' shades, or a flower bed, are enough to follow a fast pan. Without anything like that, the frames can't tell:
- Where several motions fit equally well but for noise, the shortest is taken. So a slight tremor is followed, but a move of over halfway to the next brick (about 13 pixels, for staggered bricks of 45 by 15) is measured a brick out, and a cut to more of the same wall is missed.
- A subject that moves just a brick a frame before identical bricks can't be told from a pan, and is taken for one.

A wrong brick can also be chosen if the pattern hardly shows through the noise, if its rows are only about 6 pixels high at 720p, or if it was drawn with jagged lines. And where a wall is blurred past tracking, a large subject in front of it may be followed.

**Plain boards only show how they moved across themselves.** That's enough to tell that a swaying bush in front of them isn't the background. The motion is then that of a lawn or whatever else there is to track, and smoothing restarts if there's nothing. But **where a subject moves only along plain boards and nothing else shows, the frames can't tell** it from a camera that moves, and it's followed. At 720p, that's whenever it moves across them by less than about a pixel a frame, or two in a strong tremor. Boards have to fill a fifth of the picture, and more of it than the subject does. With a grain of about 3 levels, or heavy noise, they're neither plain nor easy to track, and a motion along them can be wrong.

**A long blur can still defeat it.** These figures are for 720p at 30 frames a second, with each frame exposed for its whole time, a tremor of 4 to 8 Hz and an allowance of 15%. A jolt is the second difference of the picture's position. Smoothing restarts at each frame that can't be tracked, and the picture can jump there further than the camera did.

| Tremor, each way | Restarts in 2 seconds | Mean jolt, against the source's | Worst jolt, against the source's |
|-|-|-|-|
| 20 pixels | none | under a tenth | under a quarter |
| 30 pixels | up to 5 | under a fifth | smaller, but only just if restarts come close together |
| 45 pixels | 4 or more | under two thirds | **up to half as large again,** at a restart |

Each row is tested on five made-up clips. At 60 pixels, which was tried by hand, most of the shake stayed, and the worst jolt was up to 1.75 times the source's.

On one core of a recent EPYC, a 1080p I420 frame takes about 2 ms to measure and 2 ms to render, and a 4K one 3 ms and 9 ms. Straightening adds about a tenth to the time to render. Levelling by 2° adds about a tenth too, or more at 4K, where 6° can double it. An hour at 30 frames a second takes 0.2 s to plan, or up to 0.8 s if the border has no room for all of the wobble and the sway. `cargo run --release --example timing` measures those. A cut or a badly blurred frame takes longer, since it's tracked again at each smaller size, a frame with much sky or dim garden takes 4 to 8 ms, and one of bricks or trellis about 30 ms at 720p and 60 at 1080p.

## What's proved
These hold for every call that returns, whatever the frames, the readout and the angle.
- **Nothing comes from outside the frame.** Each output pixel's place is inside the source frame, and it's a blend of just the pixels next to that place, no darker or brighter than they are. That's proved of the fast code that really runs. That the blend is bilinear is only tested.
- **The crop never exceeds the allowance.** `render` fills every byte of the output, and loses no more than the allowance along any row or column, counting both ends together, in brightness or in color. With an allowance of 0, each pixel comes from its own place. That `crop` reports what's really lost is only tested.
- **Every frame comes back, in its place.** A survey takes every frame of the right size and counts it once, and its plan has as many frames. `render` succeeds exactly when the buffers have the right size and the frame has the checksum that was recorded at that index. Otherwise it writes nothing, and it never panics. That a different frame has a different checksum is only tested, and rendering each index once is the caller's job.
- **Smoothing restarts where too few patches agree.** `add` reports a motion exactly when it reports that at least 8 patches agree, and at least a fifth of those that count. Every patch that was looked for counts, unless it was marked as being like noise. Marking them and deciding which patches agree, and so noticing a cut, are only tested.

The next three are proved of the plan. That the picture then moves, turns and is straightened as planned is only tested.
- **One shot never drags the next.** From one restart to the next, the motions, the steadying, the readout and the straightening are what they'd be if that shot were the whole clip and were turned as far. Only the zoom and the turn are shared. So a rough shot can still cost the others some of their turn, and its tighter zoom can leave more wobble in them.
- **Every frame has the same zoom and the same turn.** The turn is never the wrong way or more than you asked for, and is 0 if you gave no angle. That it's all you asked for when there's room is only tested.
- **The angle doesn't change any readout that's worked out.** It can still leave less room for straightening, and so more wobble.

**Nothing is straightened without a readout,** nor in a frame with a restart on both sides, and a readout that you give is used for every shot. That's proved only of the step that plans one shot. That it reaches the finished plan, and what `readout` reports, is only tested.

## What's only tested
That the shake is measured well, that readouts are worked out right, that the wobble goes, that subjects are ignored, that pans are kept and that calls other than `render` don't panic. It's also only tested that a clip without wobble gets a readout of 0, and that with a readout and an angle of 0, the output is exactly that of steadying alone. NOTES.md says where a subject or a sudden pan still goes wrong. Indexes and arithmetic that aren't proved safe are checked at run time, and a failed check reaches Rust as an error.

The tests film made-up scenes with a known camera path, with cuts, moving subjects, brick walls, trellises and plain boards, repeated frames, noise, dim light, changes of exposure, rolling shutters, wide lenses, crooked cameras, and blur up to the limits in the table above. **No footage from a real camera has been tried.** The library's tests are in the .tests files, test/hosts.sh runs those of the Rust caller, test/readme.sh runs the commands under "Try it", and test/release.sh fails if a release does.
