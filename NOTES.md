# Notes

## Rules that must always hold
1. **Nothing is made up.** Every pixel that I get comes from inside the frame that I filmed, so there's never a black wedge or a smeared edge.
2. **I never lose more border than I allowed,** along any row or column, whatever the readout and the angle.
3. **I get every frame back, once, in its place,** so the sound still fits.
4. **One shot never drags or bends the next.** Smoothing and straightening start afresh at a cut, or wherever too few patches agree. Only the crop and the turn are shared.
5. **The shake goes and my pans stay.**
6. **Something that moves through the picture doesn't pull the picture with it, or bend the garden.**
7. **Where the frames show how the garden moved, a motion that's reported is the garden's,** and not another brick's or a smaller subject's.
8. **A clip that was filmed without wobble is never given one,** unless I give a readout myself.
9. **Levelling never makes the picture rock.** The turn is the same from the first frame to the last.

## Other rules that a user would notice
README.md has the limits of these.

### Planning
- **The crop** is the least that the planned path, the straightening and the turn need, so with no angle a clip of identical frames comes back unchanged. Shake that's too large for the allowance is lessened as far as the border lets it be, and the rest stays.
- **Shake** is movement that takes less than about two seconds to swing and return. A pan starts about half a second early and ends as much late, and goes the same distance. But one that's within a second of a shot's start or end is carried on to it, and can go further, by as much as the border.
- **The border** that the turn leaves goes first to the tremor, then to its wobble, and then to a slow sway, a slow roll or the easing of a pan. Roll may use 70% of it, which is 2.3° each way at 16:9 with an allowance of 10% and no angle.
- **The turn** is lessened, for the whole clip, until all of the roll, the tremor and its wobble fit beside it. It also gives way to the sharpest part of a pan's start or stop, but not to the rest of its easing or to a slow sway, so a pan can start more suddenly than with no angle. A turn that takes up to a third of the allowance is kept if at least half of the clip has room for it, and the rough part is steadied less.
- **Straightening** changes a shot's path only if the shot has no room for everything, or by lessening the turn. Where the tremor leaves too little for the wobble, straightening fades out and in over about half a second, separately across and down. A frame that the shutter squashed is stretched only as far as the allowance lets its columns be cropped. So once any shot's shake uses the whole allowance, some up-and-down wobble stays all through the clip, though each shot's lean and readout are still its own.
- **A readout** that's worked out is believed only if most of the shot's frames agree, both while the camera speeds up and while it slows down. One that's given is used however small it is.
- **At a restart** nothing fades, and each side is steadied right up to it. A frame with a restart on both sides, such as a blank one, is cropped and turned like the rest, and reports any readout that was given, but isn't moved or straightened. Frames that are too small for 8 patches are all like that.

### Measuring
- **The background** is the largest group of patches that move together, and the group that was background a frame ago counts four times over. A frame in which nothing moved, such as a repeated one, is passed over for that. Nothing takes over in the middle of a shot: the background is followed while it has a fifth of the patches, and smoothing restarts when it hasn't. That holds too for a subject that was taken for the background, so a shot that follows a passer-by ends when the garden takes over again.
- **Dim or soft parts,** whose patches can't be tracked, count toward the background too if they're seen to move together. If they outvote a sharp subject, the motion is theirs, or there's none if too few patches are on them. A blank sky has no vote, and a picture with nothing else to make out is steadied on what there is.
- **A patch with nothing in it but noise** doesn't count against those that agree, unless it was found in this frame or the one before.
- **A blurred or noisy frame,** whose fine detail is lost, is tracked in smaller copies of the picture, less exactly. There it takes 16 patches to agree and not 8, and they have to have moved, and to be spread over the picture.
- **Before a wall or a trellis,** the motion is the one that the whole picture fits, or else there's none. Where several fit equally well but for noise, it's the shortest. But smoothing then restarts if over a tenth of the picture is neither in its place nor seen to move as one, since that may be a cut.
- **Plain boards** rule out a motion that they didn't share, if they have a fifth of the picture and more votes than it has. They never give a motion themselves. Where two groups both fit them, the background is the one that's spread across the picture, and there's none if both are bunched in one place.
- **The lens** is worked out for each shot, from its frames so far. It's only allowed for once the camera has turned enough to show it, and not if it's under about 20° wide.

### The command
- It prints the readout of the longest shot, the first one's on a tie, and 0.00 if there are no frames. It never prints -0.00.
