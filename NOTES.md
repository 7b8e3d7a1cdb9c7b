# Notes

## Open questions
- What does a rest take "as one `move`", if it's so short that this move gets no patches? That's under 16 ms, or a few tenths of a second after writing at under 20 pixels a second. A tremor can then bring on the patches that were put off, which can hold over 2,000 units. Here such a rest is compared with the shortest one that does get patches.

## Rules that must always hold
1. The ink in the patches that a brush drew, plus the ink left in it, equals the ink dipped, in whole units.
2. A lifted brush never leaves a mark.
3. A patch that I was sent is never changed or taken back, whatever I do next.
4. The same movements always give the same strokes, if the size is the same and each bristle starts with the same ink. That's so on a new connection or a new sheet, and for every stroke after a full dip at a given size, whatever the brush did before.
5. There's no mark without ink: a dry brush leaves nothing.
6. Nobody else's tablet can affect my brush, except by resuming my sheet with its key.
7. Each bristle paints with its own ink, and ink never passes from one to another.
8. A sheet shows exactly the patches that were drawn on it, each once, in order and as first sent, and their ink adds up to its LAID.
9. Nobody can change a kept sheet's patches or brush without having given its key, and only one connection holds it at a time.
10. Losing the connection and resuming is the same as a `lift`: every later stroke comes out just as it would have.
11. A screen that reads slowly, or never, doesn't hold up anyone's drawing.
12. A brush that has never been made small gives exactly the answers that it gave before there were two sizes, except where the rules for rests, no pressure and taps change them. They never change a stroke whose samples all have a pressure of 0.1 or more, and whose moves all go 10 pixels or more.
13. Only an accepted `brush` line changes a brush's size, so each stroke has one size from start to end.
14. A small brush never holds more than 100,000 units.
15. Watching never changes which sheets are kept.
16. However often it's reported, a rest of up to a minute takes at most 5,000 patches, and at most twice the ink that it takes as one `move`, plus 2,000 units. That goes for both sizes, and with a tremor of half a pixel.
17. A move gets no patches, then or later, if it and the sample before it both have a pressure of 0.
18. However short a tap is, a full brush has marked by the reply to its first sample with a pressure of 0.1 or more.

## Other rules
- Ink that doesn't fit in the brush stays in the well, and doesn't count as dipped.
- A dip is shared in proportion to each bristle's room. Units that don't divide go toward the emptier bristles, so a bristle never gets less than a fuller one does.
- A tap leaves a dot, if its `down` has some pressure. Otherwise a quick one's dot is drawn at half the pressure of its first sample of 0.1 or more. Pressing again after a sample with no pressure is a new tap, even with no `down`.
- A `down` during a stroke starts a new one, with no line between them.
- `lift` has no time and draws nothing, so a pause before it pools only if a `move` reports the pause. Smoothing leaves the handle up to 5 pixels short of the last sample, and the bristles trail behind that.
- Moves within 2 pixels and 16 ms of the last marks get no patches of their own, and count toward the next, unless they're a tap's first sample of 0.1 or more.
- A brush that has stayed within 2 pixels of one place for 96 ms is resting. It then ignores tremors, and its next marks wait for a third as long as it had rested. Moving on, or pressing 0.02 harder, brings them at once, but `lift` doesn't.
- Two samples may have the same time, and a new stroke may start at any time.
- A brush whose smoothed pressure is under 0.001 doesn't touch the paper.
- A stroke's pattern of streaks depends on where it starts.
- Pressure changes evenly from one sample to the next. To hold it through a pause and then change it, a tablet has to report the end of the pause.
- TIME and UNITS have to be under 2^63. A last line with no ending is ignored.
- A connection is closed if it's silent for 30 minutes, or if a reply has waited a minute for it to read. One that begins as HTTP or TLS is closed with no reply.
- NUMBER and FROM are read as UNITS is, so `+1` and `01` name sheet 1. A line that isn't UTF-8 is a bad line, even if the fault is in its KEY.
- `new` never drops the sheet that its asker holds, however long it has gone unused. Letting go of a sheet isn't a use.
- A connection whose sheet was taken goes on getting `sheet_taken` after that sheet is dropped.
- On a full sheet, `move` gets `sheet_full` even while the brush is lifted.
- A movement that the server has applied is kept, even if its reply never arrives.
