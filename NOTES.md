# Notes

## Open questions
- SPEC.md has marks for lifting and dipping, but doesn't say what puts the brush back on the paper. Here that takes a mark of its own, `down`, so a hovering stylus that reports some pressure can't draw.
- Should the paper be kept, or shown on a second screen? Here it isn't: each connection has its own brush, which ends with it, and the tablet keeps the patches.

## Rules that must always hold
1. The ink in the patches that I was sent, plus the ink left in my brush, equals the ink that I dipped, in whole units.
2. A lifted brush never leaves a mark.
3. A patch that I was sent is never changed or taken back, whatever I do next.
4. The same movements, with the same ink in the brush, always give the same stroke.
5. There's no mark without ink: a dry brush leaves nothing.
6. Nobody else's tablet can affect my brush.
