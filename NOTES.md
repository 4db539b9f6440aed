# Notes

## Open questions
- **Is the allowance for each edge, or for both together?** The spec says "the most border he is willing to lose". We take the stricter reading. An allowance of 10% keeps at least 90% of the width and 90% of the height, so no one edge loses more than 10% either. That can be 19% of the area.

## Rules that must always hold
1. **Nothing is made up.** Every pixel that I get comes from inside the frame that I filmed, so there's never a black wedge or a smeared edge.
2. **I never lose more border than I allowed.**
3. **I get every frame back, once, in its place,** so the sound still fits.
4. **One shot never drags the next.** Smoothing starts afresh at a cut, or wherever too few patches agree.
5. **The shake goes and my pans stay.**
6. **Something that moves through the picture doesn't pull the picture with it.**
