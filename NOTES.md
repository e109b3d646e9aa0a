# Notes

## Open questions about the spec
None so far.

## Rules that must always hold
1. Leveling never makes my recording clip: no sample is pushed past full scale.
2. The leveled copy is exactly as long as my recording, and only its volume differs.
3. The fast measurements are exactly those of a plain loop that takes one sample at a time.
4. Quiet and loud speech come out about equally loud, and the volume never jumps.
5. Pauses don't swell into hiss.
6. Every long silence and every clipped passage is listed, at the right time.
7. My original is never changed, and I never get half a copy.
