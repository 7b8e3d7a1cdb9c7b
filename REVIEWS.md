# Reviews

## 2027-01-07, after the small brush (34219f4)
**No bug found.**

Tried, on the built server:
- 20,000 random lines for a large brush, which got the same bytes as on the build before there were two sizes. 40,000 with both sizes, huge jumps, long pauses and tied times, in which the ink always added up and a lifted brush never marked.
- Twenty tablets drawing on sheets at once, with resumes, wrong keys and watchers. Each got what a brush of its own gets, and each sheet showed just that.
- Pictures of small loops, accents and lines, at several speeds and pressures.
- Odd numbers, sizes and keys, lines of 256 and 257 bytes, a line cut short, a reset during a reply, a resume while the holder isn't reading, and README.md's three examples.
- Forty full sheets in turn, drawn in large moves and in small ones: under 340 MB, and no failure with a limit of 512 MB. With 120 screens that never read, a move took under 4 ms.

I didn't wait out the timeouts of one minute and 30 minutes.

### For the owner to decide
These follow from what README.md or NOTES.md says, but could hurt a user. The first three belong to NOTES.md's open question.

1. **A small brush runs dry in mid-stroke while it reports 900,000 units.** Send `dip`, `brush small`, `down 0 0 1 0` and `move 1200 0 1 2400`. The marks stop at X = 953, with `ink 1000000 100000 900000`, and further moves leave nothing. A `dip` now adds nothing, yet the next `down` is fully wet, with or without one. This is the usual way to reach the small brush, so a tablet can't use LEFT to warn of running dry.
2. **A full dip no longer gives every visitor the same brush.** Send `brush small`, `dip`, and then `down 0 0 1 0` and `move 400 0 1 800` twice. The second stroke lays 27,551 units. With one more `dip` at the very start, it lays 71,012, like the first. So a signature of several strokes depends on what was left from the large word. The same goes for the first stroke after `brush small`, `dip`, `brush large`, which NOTES.md's "the stroke after any full dip" seems to cover.
3. **`dip` fills a small brush past 100,000.** Send `dip`, `down 0 0 1 0`, `move 1200 0 1 2400`, `move 1500 0 1 3000` and `brush small`, which leaves 96,231. `dip` then gets `ink 1004631 903769 100862`. The ticket says that it fills to 100,000.
4. **A sheet fills after 40 to 80 seconds of touching the paper.** A small brush at pressure 0.3, reported every 8 ms and dipped every second, got `sheet_full` after 41 seconds at 300 pixels a second, and after 80 at 50. That's the limit that was asked for, but a word, a wish and a name may not fit in it.
5. **With the 512 MB that README.md advises, there are only 64 connections.** One whose sheet was resumed elsewhere keeps its place. After `new k` and 63 `resume 1 k`, each on a new connection that stays open, the next gets `error server_full`. So 64 Wi-Fi drops in 30 minutes, over all tablets, would shut out even a `resume`. README.md doesn't give that number.
6. **Short of memory, a tablet is cut off with no error line.** With a limit of 256 MB, that began on the 22nd full sheet. Later tablets got a sheet, and lost their connections as they drew. In the end `new` and `show` did so too, at times.
