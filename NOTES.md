# Notes

## Open questions
- SPEC.md has marks for lifting and dipping, but doesn't say what puts the brush back on the paper. Here that takes a mark of its own, `down`, so a hovering stylus that reports some pressure can't draw.
- Should the paper be kept, or shown on a second screen? Here it isn't: each connection has its own brush, which ends with it, and the tablet keeps the patches.
- SPEC.md says that the same movements always give the same stroke, and also that bristles run dry. Here the movements include those since the last full dip. Two brushes that report the same LEFT can give different strokes, since their bristles may hold it differently.
- Should `lift` finish the stroke? Here it draws nothing, since a lifted brush never marks. So the last few pixels are lost, and a tap that goes down with no pressure and lifts within 16 ms leaves no dot. It could instead return the patches that are still due.
- Should a brush outlive its connection? Here a tablet that loses its Wi-Fi comes back dry, and its old connection may keep a place for 30 minutes.
- Is the stall's network trusted? Here one machine on it can take every place, and later tablets get `server_full`. A limit for each address would stop that, but would also hold back tablets that share one.

## Rules that must always hold
1. The ink in the patches that I was sent, plus the ink left in my brush, equals the ink that I dipped, in whole units.
2. A lifted brush never leaves a mark.
3. A patch that I was sent is never changed or taken back, whatever I do next.
4. The same movements always give the same stroke, if each bristle starts with the same ink. That's so after the same lines on a new connection, and after any full dip.
5. There's no mark without ink: a dry brush leaves nothing.
6. Nobody else's tablet can affect my brush.
7. Each bristle paints with its own ink, and ink never passes from one to another.

## Other rules
- Ink that doesn't fit in the brush stays in the well, and doesn't count as dipped.
- A dip is shared in proportion to each bristle's room. Units that don't divide go toward the emptier bristles, so a bristle never gets less than a fuller one does.
- A tap leaves a dot, if its `down` has some pressure. A `down` during a stroke starts a new one, with no line between them.
- `lift` has no time and draws nothing, so a pause before it pools only if a `move` reports the pause. Smoothing leaves the handle up to 5 pixels short of the last sample, and the bristles trail behind that.
- Moves within 2 pixels and 16 ms of the last marks get no patches of their own, and count toward the next.
- Two samples may have the same time, and a new stroke may start at any time.
- A brush whose smoothed pressure is under 0.001 doesn't touch the paper.
- A stroke's pattern of streaks depends on where it starts.
- Pressure changes evenly from one sample to the next. To hold it through a pause and then change it, a tablet has to report the end of the pause.
- TIME and UNITS have to be under 2^63. A last line with no ending is ignored.
- A connection is closed if it's silent for 30 minutes, or if a reply has waited a minute for it to read. One that begins as HTTP or TLS is closed with no reply.
