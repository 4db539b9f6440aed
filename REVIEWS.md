# Reviews

Bugs 2, 3 and 4 of the first review are still open. Its bug 1 and all three of the second's have been fixed. Of the questions for the owner, the one on easing a pan before straightening was decided for straightening, and the rest stay as built.

## 2027-01-09, at b549c66
I called the library from a throwaway Rust program, and read where each output frame came from off ramps in its color planes. I tried levelling with pans, sway, roll, bumps and a rolling shutter; 1 to 240 frames a second; 160x120 to 4K; black bars, fades, flashes, flicker, rain, a zoom and a dissolve; and an hour of frames, which planned in under a second. About 7,000 random short clips, of odd sizes and in all five formats, gave no panic and no reported crop over the allowance. The command refused bad arguments, a file cut short, a pipe, and an output that's its input or a link to it. No real footage was tried.

Unless it says otherwise, a clip below is `Garden::new(1)` at 1280x720 and 30 frames a second, with 2 levels of noise either way and a readout of 0. `t` is in seconds, and jolts are as in the ticket. **The tremor** is the ticket's: 16 sin(2π 5t + 0.3) pixels across, 16 sin(2π 7t + 2) down, and 0.5° sin(2π 6t + 4) of roll.

### Bugs
**1. Levelling brings the wobble back if the hands also sway, with no warning.**
- **Input:** 4 seconds of the tremor with a readout of 0.7, from a camera that's 2° crooked. Add a slow sway, of 20 sin(2π 0.7t) pixels across and 20 sin(2π 0.7t + 1) down. Run `--level 2 in.y4m out.y4m 15`.
- **Right:** The corners keep under a tenth of their jolt, or the turn is lessened and the command says so. The ticket says that the wobble still goes. README.md and NOTES.md say that the turn is lessened until the tremor and its wobble fit beside it, and without the sway all three fit in 13.6%.
- **Seen:** It turns by the full 2°, with nothing on standard error. The corners' jolt goes from 22.4 pixels to **4.1**, where it's 0.5 with no angle and 7.9 with no straightening at all. A sway of just 10 pixels at 14% leaves 2.9. Lessening the turn doesn't save it either: the first clip at 12% is turned by only 1.34°, and keeps 4.9. README.md's "Steadying comes first" allows for some of this, but not for an angle bringing it about.

**2. One brisk pan leaves the whole clip crooked.**
- **Input:** 5 seconds from a tripod that's 2° crooked, with no tremor. From t = 2 to 3 it pans at 40 pixels a frame. Run `--level 2 in.y4m out.y4m 10`.
- **Right:** A turn of 2°, which takes 5.9% of the 10%. NOTES.md says that the turn doesn't give way "to the easing of a pan", and there's nothing else here to give way to.
- **Seen:** `turned by only 1.11 of the 2 degrees`, and the horizon slopes by 0.89° in every frame. A pan of 20 pixels a frame does the same if it's across an upright clip, or down a wide one, even as one second of 20. At 15%, a pan of 60 gets 1.69°. A pan of 40 that takes half a second to reach its speed is turned in full.

**3. The ticket's tremor, when it's blurred, does worse than README.md's table says.**
- **Input:** 2 seconds of the tremor without its roll, at 20, 30 and 45 pixels each way. Each frame is the mean of 64 moments over its whole time, and the allowance is 15%. That's within the table's "4 to 8 Hz".
- **Right:** By the table, 20 pixels has no restarts and a worst jolt under a quarter of the source's. 30 has up to 5 and a smaller worst jolt, and 45 has a mean jolt under two thirds.
- **Seen:** 20 pixels has 4 restarts, and keeps over 40% of its worst jolt. 30 has 8, and the worst jolt **grows from 61 pixels to 82**. 45 has 41, and keeps about 90% of its mean jolt. `Garden::new(2)` meets the first two rows, but keeps 78% at 45.

**4. At higher frame rates, a readout isn't worked out from a tremor that README.md says is enough.**
- **Input:** 2 seconds of the tremor with a readout of 0.7, scaled to 2 pixels at 60 frames a second, or to 8 at 120, or as it is at 240.
- **Right:** About 0.7. README.md says "A tremor of 2 pixels at 720p is enough", and names no frame rate.
- **Seen:** 0.00 each time, so nothing is straightened. It's found from 2 pixels at 24 and 30, from 4 at 60, and from 16 at 120. The wobble that stays is slight.

### For the owner to decide
README.md or NOTES.md names all but the first of these. Only the third comes with a warning.
- **Should a pan along the horizon keep its height?** From a crooked camera, the picture drifts one way as the pan starts, and the other as it stops. With a tripod that's 5° crooked, `--level 5`, 20% and a 2-second pan of 40 pixels a frame, that's 21 pixels from top to bottom. At 2° it's 8, and from a level camera it's none. It happens with no angle too.
- **Should a turn come before a sway?** A sway of 20 pixels each way at 1 Hz keeps an eighth of its jolt at 10%. With `--level 3` it keeps four fifths, and its worst jolt nearly doubles.
- **Should roll cost the turn while there's border to spare?** With 2° of roll each way at 1 Hz and 10%, `--level 2` turns by 0.41°, and crops only 6.4%. With 3° of roll, it doesn't turn at all, and crops 6.5%.
- **Identical bricks make a clip shakier.** Before staggered bricks of 45 by 15, the tremor without its roll comes out with a worst jolt of 51 pixels, from 33. A tremor of 4 pixels is steadied.
- **A large subject shakes a tripod clip.** One that fills 70% of the picture from the start, and sways, swings the garden through 121 pixels. At 240 frames a second, a slow bush that fills under a third of it drags the garden through 8.
- **An overlay hides a cut.** With a detailed banner over the bottom quarter, the cut is missed, and the clip keeps half of its jolt.
- **A whip pan swings back.** At 10%, a pan of 360 pixels in a fifth of a second ranges over 487.

## 2027-01-09, again, at cdc3042
I looked where the review above didn't, with the same kind of throwaway caller. Its defaults and its tremor hold here too, and a clip is 2 seconds long with an allowance of 15% unless it says otherwise. I didn't retry its bugs, and no real footage was tried.

These were steadied well: railings, fine lawn, low contrast, a sensor's fixed noise, JPEG blocks, wind over the whole garden, mains flicker, a date stamp at dusk, doubled frames, a deliberate quarter turn and 5° of roll. Pans of 120 pixels a frame were tracked. Planning in the middle of a survey, refused calls and eight surveys at once changed no byte. Ten minutes at 240 frames a second planned in under 2 seconds. Nothing panicked, including frames of 16384x40 and the command on odd headers, and no reported crop was over the allowance.

### Bugs
**1. A small bush in front of plain boards shakes the whole picture, even from a tripod.**
- **Input:** Boards at level 150 fill the picture, one every 60 pixels, with gaps of 5 pixels at level 50. In the middle is a bush, 320 by 240 pixels of the garden, which is a twelfth of the picture. It sways by 30 sin(2π 1.5t) pixels across and 10 sin(2π 2t) down.
- **Right:** The boards hold still, or smoothing restarts and they move as they were filmed. That's rules 6 and 7 in NOTES.md. Its exceptions are for a subject that has most of the picture, and for a picture with nothing else to make out.
- **Seen:** From a tripod, with the boards lying flat as on a shed, the picture slides through **47 pixels**, with a worst jolt of 45 and 13 restarts. With upright boards and a quarter of the tremor, the fence moves through **64 pixels, where it was filmed moving through 8**. A grain of about 2 levels in the wood doesn't save that clip, whose worst jolt then grows from 8 to 33, but one of about 10 mostly does. With `Garden::new(2)` as a lawn in the bottom 60 rows, the upright fence swings through 45 pixels from a tripod, with no restart to hint at it.

**2. Someone who walks past close to the camera drags the picture along.**
- **Input:** 128 frames from a tripod. A strip of `Garden::new(2)`, of full height and 70% of the width, comes in from the left after 10 frames, and crosses at 20 pixels a frame without stopping.
- **Right:** The garden holds still, by rule 6. It always has 30% of the picture, and NOTES.md says that it counts four times over. The exception there is for a subject that has most of the picture when a shot starts, or that stops.
- **Seen:** From about halfway across, `add` reports the subject's motion for over 30 frames, with no restart. The garden swings through **186 pixels**, and the whole clip is cropped by 14.9% where it needed nothing. Speeds of 30 and 60 do the same, as does 40 with the tremor. A width of 65% is ignored at 1280x720, but at 720x1280 it swings the garden through 107 pixels at speeds of 30 and 60. 60% was always ignored.

**3. Through a wide lens, the wobble stays, and a smooth pan can come out jerky.**
- **Input:** The tests' cameras slide over a flat garden, but a hand turns the camera. So film through a pinhole that's 100° wide and turns in place, with the garden wrapped around it, and count movements in pixels at the middle of the picture. (a) The tremor, with a readout of 0.7. (b) A tripod that pans at a steady 40 pixels a frame, where the garden starts 16° below the middle and all above it is blank.
- **Right:** (a) A readout of about 0.7. README.md says that a tremor of 2 pixels is enough, and names no lens. (b) The pan stays smooth, by rule 5.
- **Seen:** (a) The readout is 0.00, so nothing is straightened, and the corners keep 59% of their jolt. (b) There are 9 restarts, the worst jolt grows from none to **50 pixels**, the picture wanders through 49 up and down, and 9.7% is cropped. At 70°, the readout is 0.60, and the pan's worst jolt is 3.

### For the owner to decide
- **Should the corners hold still through an ordinary lens?** README.md says that they keep about 3% of their jolt, and doesn't say that this takes a long lens. With the camera of bug 3(a), they keep 3% at 10° wide, 10% at 50°, and **22% at 70°**, which is a phone's usual lens. At 70° they keep 18% even with no rolling shutter, while the middle holds still. SPEC.md asks only for shift and roll.
- **Should easing a pan come before straightening?** Take 4 seconds of the tremor with a readout of 0.7, and pan at 20 pixels a frame from t = 1 to 2.5. At 15%, the corners keep 20% of their jolt. At 25% they keep 3%, but 20.4% is cropped, against about 9% with no pan. README.md's "Steadying comes first" allows it.
- **Should a close-up of a swaying flower be steadied?** With the tremor, and the bush of bug 1 before a garden that's out of focus (soft blobs 80 pixels across, up to 60 levels either way), 55 of 59 frames restart, and all of the shake stays. So it does before upright boards with a faint grain and no bush. NOTES.md allows it, and the command's only sign is its count of shots.
