# Notes

## Open questions
- **Is the allowance for each edge, or for both together?** The spec says "the most border he is willing to lose". We take the stricter reading. An allowance of 10% keeps at least 90% of the width and 90% of the height, so no one edge loses more than 10% either. That can be 19% of the area.
- **Should a shot be left shaky on both sides of a lost frame?** The spec has smoothing restart wherever too few patches agree, just as at a cut, and we can't tell the two apart. Each side is steadied right up to the restart, so the picture can jump there further than the camera did (README.md has figures). Fading the steadying out and in again would soften that, but would leave some shake around every real cut. We don't fade.
- **Should a sudden pan swing back, or start more sharply?** Where a pan is too sudden for the border, the picture first drifts the wrong way, and at the end it overshoots and returns. At 720p with an allowance of 10%, that's nothing for a pan of 20 pixels a frame, 24 pixels for one of 60 that lasts a second, and 68 if it lasts a fifth of a second. At 2% it's 14 pixels for the slower pan. Holding the picture back removed most of that when it was tried, but made the pan's start up to 2.6 times as sharp. We keep the swing.
- **Which is the background, when a subject has most of the picture?** Patches alone can't say. A subject that has most of them when a shot starts, or that stops there and then moves on, is taken for the background, and stays so until it's down to about a quarter of the picture. Going by the larger group at each frame would end that sooner, but the picture would then follow every large subject that walks in. We go by the frame before.
- **Should the caller be able to mark an overlay?** One with over a fifth of the patches hides a cut, and may then be taken for the background, so that the shot after it isn't steadied. A banner over 28% of the picture did that, and one over 19% didn't. There's no way to mark one.
- **Are there clips whose pixels aren't square,** as from a DV camcorder? We take them to be square, and the command ignores the file's aspect. With widescreen DV, about 30% of the roll then stays as a wobble. Mending that takes another field in `Format`, and a window that can shear.

## Rules that must always hold
1. **Nothing is made up.** Every pixel that I get comes from inside the frame that I filmed, so there's never a black wedge or a smeared edge.
2. **I never lose more border than I allowed.**
3. **I get every frame back, once, in its place,** so the sound still fits.
4. **One shot never drags the next.** Smoothing starts afresh at a cut, or wherever too few patches agree.
5. **The shake goes and my pans stay.**
6. **Something that moves through the picture doesn't pull the picture with it.**

## Other rules that a user would notice
- A clip has one crop from start to end, even across cuts, so the picture never zooms. It's the least that the planned path needs, so a clip of identical frames comes back unchanged.
- The allowance is a whole percentage from 0 to 100. With 0, every frame comes back unchanged.
- Shake that's too large for the allowance is lessened as far as the border lets it be, and the rest stays.
- Movement that takes less than about two seconds to swing and return counts as shake. A pan starts about half a second early and ends as much late, and goes the same distance. But one that's within a second of a shot's start or end is carried on to it, and can go further, by as much as the border.
- Roll may use 70% of the border. At 16:9 with an allowance of 10%, that's 2.3° each way. A horizon that's tilted all the time stays tilted.
- A jump of more than 10% to 20% of the picture's longer side between two frames, depending on the frame size, can't be tracked, so smoothing restarts there.
- A frame whose fine detail is lost to blur or noise is tracked in smaller copies of the picture, less exactly. There it takes 16 patches to agree and not 8, and they have to have moved, and to be spread over the picture. So in very noisy footage a slight tremor stays.
- A frame with a restart on both sides, such as a blank one, is cropped like the rest and isn't moved. Frames that are too small for 8 patches are all like that.
- A cut is noticed by the old scene's patches being gone. So a cut to nearly the same view counts as shake, and a cut is missed if a fixed overlay has over a fifth of the patches. In a thumbnail that's mostly sky, with about 40 patches, about one cut in 300 is missed by chance.
- The background is the largest group of patches that move together, and the group that was background a frame ago counts four times over. A frame in which nothing moved, such as a repeated one, is passed over for that.
- A subject that moves by less than about 2 pixels a frame at 720p can't be told from the background, and may pull the picture by that much.
- Frames are taken to be evenly spaced in time, at up to 1,000 a second.
