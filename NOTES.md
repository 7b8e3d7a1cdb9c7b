# Notes

## Rules that must always hold
1. The ink in the patches that a brush drew, plus the ink left in it, equals the ink dipped, in whole units.
2. Each bristle paints with its own ink, and ink never passes from one to another. There's no mark without ink, so a dry brush leaves nothing.
3. A small brush never holds more than 100,000 units.
4. Only an accepted `brush` line changes a brush's size, so each stroke has one size from start to end.
5. A lifted brush never leaves a mark.
6. A move gets no patches, then or later, if it and the sample before it both have a pressure of 0.
7. However short a tap is, a full brush has marked by the reply to its first sample with a pressure of 0.1 or more. A `down` with some pressure leaves the dot itself. Otherwise a quick tap's dot is drawn at half that sample's pressure. Pressing again after a sample with no pressure is a new tap, even with no `down`.
8. However often it's reported, a rest of up to a minute takes at most 5,000 patches, and at most twice the ink that it takes as one `move`, plus 2,000 units. A rest that's too short to get patches as one `move` is compared with the shortest one that does. That goes for both sizes, and with a tremor of half a pixel.
9. A patch that was sent is never changed or taken back, whatever comes next.
10. The same movements always give the same strokes, if the size is the same and each bristle starts with the same ink. That's so on a new connection or a new sheet, and for every stroke after a full dip at a given size, whatever the brush did before.
11. Nobody else's tablet can affect a brush, or a kept sheet's patches, except by resuming the sheet with its key. Only one connection holds a sheet at a time.
12. A sheet shows exactly the patches that were drawn on it, each once, in order and as first sent, and their ink adds up to its LAID.
13. Losing the connection and resuming is the same as a `lift`: every later stroke comes out just as it would have.
14. Watching never changes which sheets are kept, and a screen that reads slowly, or never, doesn't hold up anyone's drawing.

## Other rules
### Dips
- Ink that doesn't fit in the brush stays in the well, and doesn't count as dipped.

### Strokes
- A `down` during a stroke starts a new one, with no line between them.
- Two samples may have the same time, and a new stroke may start at any time.
- Pressure changes evenly from one sample to the next, and `lift` has no time. So to hold the pressure through a pause, or to pool before a `lift`, a tablet has to report the end of the pause with a `move`.
- A brush whose smoothed pressure is under 0.001 doesn't touch the paper.
- Smoothing leaves the handle up to 5 pixels short of the last sample, and the bristles trail behind that.
- Moves within 2 pixels and 16 ms of the last marks get no patches of their own, and count toward the next, except as the rule on taps requires.
- A brush that has stayed within 2 pixels of one place for 96 ms is resting. It then ignores tremors, and its next marks wait for a third as long as it had rested. Moving on, or pressing 0.02 harder, brings them at once, but `lift` doesn't.
- A stroke's pattern of streaks depends on where it starts.

### Lines and connections
- TIME and UNITS have to be under 2^63. Any whole number may have a `+` or leading zeros, so `+1` and `01` name sheet 1.
- A line that isn't UTF-8 is a bad line, even if the fault is in its KEY.
- A last line with no ending is ignored.
- A connection is closed if it's silent for 30 minutes, or if a reply has waited a minute for it to read.

### Sheets
- `new` never drops the sheet that its asker holds, however long it has gone unused. Letting go of a sheet isn't a use.
- A connection whose sheet was taken goes on getting `sheet_taken` after that sheet is dropped.
- On a full sheet, `move` gets `sheet_full` even while the brush is lifted.
- A movement that the server has applied is kept, even if its reply never arrives.
