# Reviews

## 2027-01-07, after the small brush (34219f4)
**No bug found.**

Tried, on the built server:
- 20,000 random lines for a large brush, which got the same bytes as on the build before there were two sizes. 40,000 with both sizes, huge jumps, long pauses and tied times, in which the ink always added up and a lifted brush never marked.
- Twenty tablets drawing on sheets at once, with resumes, wrong keys and watchers. Each got what a brush of its own gets, and each sheet showed just that.
- Pictures of small loops, accents and lines, at several speeds and pressures.
- Odd numbers, sizes and keys, lines of 256 and 257 bytes, a line cut short, a reset during a reply, a resume while the holder isn't reading, and README.md's three examples.
- Forty full sheets in turn, drawn in large moves and in small ones: under 340 MB, and no failure with a limit of 512 MB. With 120 screens that never read, a move took under 4 ms.

I didn't wait out the timeouts of one minute and 30 minutes.

### For the owner to decide
These follow from what README.md or NOTES.md says, but could hurt a user. The first three belong to NOTES.md's open question.

1. **A small brush runs dry in mid-stroke while it reports 900,000 units.** Send `dip`, `brush small`, `down 0 0 1 0` and `move 1200 0 1 2400`. The marks stop at X = 953, with `ink 1000000 100000 900000`, and further moves leave nothing. A `dip` now adds nothing, yet the next `down` is fully wet, with or without one. This is the usual way to reach the small brush, so a tablet can't use LEFT to warn of running dry.
2. **A full dip no longer gives every visitor the same brush.** Send `brush small`, `dip`, and then `down 0 0 1 0` and `move 400 0 1 800` twice. The second stroke lays 27,551 units. With one more `dip` at the very start, it lays 71,012, like the first. So a signature of several strokes depends on what was left from the large word. The same goes for the first stroke after `brush small`, `dip`, `brush large`, which NOTES.md's "the stroke after any full dip" seems to cover.
3. **`dip` fills a small brush past 100,000.** Send `dip`, `down 0 0 1 0`, `move 1200 0 1 2400`, `move 1500 0 1 3000` and `brush small`, which leaves 96,231. `dip` then gets `ink 1004631 903769 100862`. The ticket says that it fills to 100,000.
4. **A sheet fills after 40 to 80 seconds of touching the paper.** A small brush at pressure 0.3, reported every 8 ms and dipped every second, got `sheet_full` after 41 seconds at 300 pixels a second, and after 80 at 50. That's the limit that was asked for, but a word, a wish and a name may not fit in it.
5. **With the 512 MB that README.md advises, there are only 64 connections.** One whose sheet was resumed elsewhere keeps its place. After `new k` and 63 `resume 1 k`, each on a new connection that stays open, the next gets `error server_full`. So 64 Wi-Fi drops in 30 minutes, over all tablets, would shut out even a `resume`. README.md doesn't give that number.
6. **Short of memory, a tablet is cut off with no error line.** With a limit of 256 MB, that began on the 22nd full sheet. Later tablets got a sheet, and lost their connections as they drew. In the end `new` and `show` did so too, at times.

## 2027-01-07, a second look, where the first didn't (d0f8b6e)
**No bug found.**

Tried, on the built server:
- Both timeouts, in real time. A stroke and a half-sent line carried on after 29.5 minutes. At 30, silent tablets were closed, and their sheets could be dropped or resumed. A tablet that didn't read for 58 seconds lost nothing. One that waited 70 was cut off, and its sheet had all that it had been sent. Reading just 4 KB a second kept a connection open.
- Stopping the server while six tablets drew and a screen was stalled, and starting it again. No tablet's reply was cut short.
- Clients that send as fast as they can, for up to 25 seconds: `show`, `lift`, or long moves of a dry brush. Another tablet's moves took under 4 ms.
- A bad line or a half-close behind large unread replies, which all arrived. First lines that resemble HTTP, and a line sent a byte at a time.
- Twenty races of 50 tablets for 32 sheets, each ended by resets. Every time, 32 got a sheet and 18 got `no_room`.
- Over 600 full sheets on two servers limited to 512 MB, in moves of many lengths. Memory stayed under 340 MB, or about 360 with 60 stalled screens.
- Pictures of one stroke at both sizes, from tablets that report 30 to 1,000 times a second, with whole pixels, jitter or a coarse clock. Taps, rests of up to a minute, and ink against speed and pressure.
- 30,000 samples with numbers such as `-0` and `5e-324`, and times up to 2^63 - 1. None failed, or gave a patch that can't be drawn.

### For the owner to decide
These go on from the list above. None breaks a rule in SPEC.md, README.md or NOTES.md.

7. **After a restart, `resume` can take another visitor's sheet.** A sends `new tablet`, and the server restarts. B's `new tablet` gets sheet 1. A reconnects as README.md says, and its `resume 1 tablet` succeeds, so B gets `sheet_taken`. It takes two tablets with the same key, and README.md doesn't advise a fresh key for each sheet. A screen that reconnects needs no key: its `show 1 10280` is answered from B's sheet, with no error.
8. **A screen that shows every sheet decides which is dropped.** With 32 sheets, a visitor draws on sheet 1, and the connection closes. A screen sends `show` for 1 to 32 in turn. The next `new` drops sheet 1, the only one with any ink, and the visitor's `resume` gets `no_sheet`. That follows from counting `show` as a use.
9. **A stylus at no pressure can draw a long black hairline.** Send `dip`, `down 0 0 0.8 0`, `move 0 0 0 8` and `move 300 0 0 100`. The last move has no pressure at either end, yet gets 627 patches, out to X = 152. With a TIME of 8 they reach 297. Reported every 4 ms, the same path marks only to 34. So a tablet has to send `lift`, and can't rely on a pressure of 0.
10. **A coarse clock turns a fast stroke into beads.** Send a steady stroke of about 1,300 pixels a second, sampled every 4 ms, with TIME rounded down to 50 ms. Each tick leaves a blot, with dry streaks between. Rounding to 16 ms gives faint bands. README.md doesn't say how fine the clock has to be.
11. **A small brush that rests lightly runs dry.** Send `brush small`, `dip` and `down 0 0 0.05 0`, and report that same place and pressure every 8 ms. After 40 seconds it has `ink 100000 100000 0`, all in a dot under 2 pixels wide. A minute's rest that one `move` reports takes 400 units.
12. **Much rests on the stall's network being trusted,** which the sheets' ticket settled, but README.md and NOTES.md don't say. With no key, 32 `new x` lines on one connection drop every unheld sheet. Wrong keys aren't slowed, so trying all 10,000 four-digit keys took a sheet from its holder in 10 ms.
