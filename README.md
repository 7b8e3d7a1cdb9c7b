# Brush strokes from a stylus

A calligrapher at a New Year stall in Hanoi lets waiting visitors practice on a tablet, before she writes their chosen word on paper. This is the TCP server behind that tablet. The tablet sends it the stylus's movements, and gets back the brush marks to draw.

The server smooths the path and drags 40 bristles along it, each with its own ink. They spread under pressure, trail through turns, pool when they're slow, and break into streaks when they're fast or nearly dry. The brush can be large, or small for accents and a signature. The server can also keep each visitor's sheet, to resume later or to show on other screens.

## Paint a stroke
Build the server and start it. It runs until you press Ctrl-C.

    stet build
    tmp/main --listen 127.0.0.1:9000

Then run this in bash, in another terminal. It dips the brush, sends one stroke, and saves the marks as stroke.svg, which a browser can open.

```bash
exec 3<>/dev/tcp/127.0.0.1/9000
printf '%s\n' dip 'down 40 120 0.2 0' 'move 90 90 0.9 300' 'move 220 70 0.8 500' \
  'move 380 90 0.7 580' 'move 540 60 0.1 640' lift >&3
awk 'BEGIN { print "<svg xmlns=\"http://www.w3.org/2000/svg\" viewBox=\"0 0 600 180\" stroke=\"black\" stroke-linecap=\"round\">" }
  $1 == "patch" { printf "<path d=\"M%s %s L%s %s\" stroke-width=\"%s\" opacity=\"%.3f\"/>\n", $2, $3, $4, $5, $6, $7 / 255 }
  END { print "</svg>" }' <(timeout 1 cat <&3) > stroke.svg
```

Before you use it at a stall, read [the limits](#limits).

## The protocol
Each connection starts with its own brush, large, dry and lifted. There's no sign-in, and nothing of a connection is kept until it takes a sheet. The tablet sends lines of text, and needn't wait for a reply before the next, as long as it keeps reading.

| Line | What it does |
|-|-|
| `dip` | Lifts the brush and fills it. It holds 1,000,000 units, or 100,000 if it's small. |
| `dip UNITS` | Lifts the brush and adds that much ink, or as much as fits. |
| `down X Y PRESSURE TIME` | Puts the brush on the paper, which starts a new stroke. |
| `move X Y PRESSURE TIME` | Drags the brush. While it's lifted, this does nothing. |
| `lift` | Takes the brush off the paper. |
| `brush small`, `brush large` | Lifts the brush and sets its size. It keeps the ink that fits. |

X and Y are pixels from -1,000,000 to 1,000,000, and PRESSURE is from 0 to 1. Those may have fractions. TIME is whole milliseconds from 0 up, by the tablet's clock, and can't go back within a stroke.

The reply is up to 10,240 `patch` lines and then an `ink` line, or else one `error` line.

| Line | What it means |
|-|-|
| `patch X1 Y1 X2 Y2 WIDTH SHADE UNITS` | Draw a black line with round ends over what's there, at an opacity of SHADE / 255. If its ends meet, it's a disc. It holds UNITS of ink. |
| `ink DIPPED LAID LEFT` | The ink that this brush has taken up, has laid down and still holds. DIPPED can fall, at `brush small`. |
| `error bad_position`, `bad_pressure`, `bad_time`, `bad_units`, `bad_size` or `time_went_back` | The line changed nothing, and the stroke can go on. |
| `error bad_line` or `server_full` | The connection closes. A bad line isn't a command, or is over 256 bytes. |

### Rests, no pressure and taps
A brush that rests makes a blot, which grows in ever rarer steps. However often it's reported, a rest of up to a minute takes at most 5,000 patches, and at most twice the ink that it takes as one `move`, plus 2,000 units. A rest that's too short to get patches as one `move` is compared with the shortest one that does.

A move gets no patches if it and the sample before it both have a pressure of 0. The stroke stays open, and marks again where pressure returns.

However short a tap is, a full brush has marked by the reply to its first sample with a pressure of 0.1 or more. `lift` draws nothing.

### The two sizes
| Size | A wet stroke at full pressure | Its bristles trail by up to | A dip fills it to |
|-|-|-|-|
| `large` | about 50 pixels wide | about 30 pixels | 1,000,000 units, or 25,000 a bristle |
| `small` | about 16 pixels wide | about 10 pixels | 100,000 units, or 2,500 a bristle |

When full, they're as wet and black as each other, and both streak at about 1,500 pixels a second. Any other size, such as `Small`, gets `bad_size`.

Changing size needs no fresh dip. At `brush small`, whatever each bristle has over 2,500 units goes back to the well, and comes off DIPPED. LAID doesn't change, and bristles with less keep what they have. `brush large` doesn't bring that ink back.

## Sheets
A sheet has a number, a key, its own brush and every patch drawn on it. While a connection holds one, its movements use that brush, and are answered as above. The brush that it had before is gone.

| Line | What it does |
|-|-|
| `new KEY` | Makes and holds an empty sheet, with a large, dry, lifted brush. Numbers count from 1, and aren't reused. |
| `resume NUMBER KEY` | Holds that sheet, and lifts its brush. The brush keeps its size, and each bristle its ink. |
| `show NUMBER FROM` | Skips the sheet's first FROM patches, and sends the next 10,240, or as many as there are. It needs no key, and disturbs no stroke. |
| `sheets` | Replies with one line: `sheets`, then the kept sheets' numbers, lowest first. |

The first three end their replies with `sheet NUMBER COUNT` and that sheet's `ink` line, both as of one moment. COUNT is how many patches it has.

A connection holds a sheet until it closes or takes another, or until another connection resumes it.

These refusals change nothing, and leave the connection open. Malformed words come first, from left to right. Then `sheet_taken` comes before `sheet_full`, and that before `time_went_back`.

| Line | What it means |
|-|-|
| `error bad_key` | KEY isn't 1 to 32 ASCII letters and digits. |
| `error bad_number` | NUMBER or FROM isn't a whole number from 0 to 2^63 - 1. |
| `error no_sheet` | It was never made, or was dropped. |
| `error wrong_key` | That isn't the sheet's key. Case matters. |
| `error sheet_taken` | Another connection resumed the sheet. Movements get this until a `new` or a `resume` succeeds. |
| `error sheet_full` or `no_room` | See [the limits](#limits). |

### To resume
Remember the sheet's number and key. If the Wi-Fi drops, connect again and send `resume`. If COUNT is more than the patches that you have, `show` sends the ones that you missed. Then carry on with a `down`.

```bash
key=$(od -An -N16 -tx1 /dev/urandom | tr -d ' \n')
exec 3<>/dev/tcp/127.0.0.1/9000
printf '%s\n' "new $key" dip 'down 0 0 0.5 0' >&3
read -r _ number _ <&3
grep -m 3 '^ink' <&3 | tail -1  # This waits for all three replies.

exec 4<>/dev/tcp/127.0.0.1/9000
echo "resume $number $key" >&4
head -2 <&4
```

The first connection prints `ink 1000000 2600 997400`. The second prints `sheet 1 40`, if that's the server's first sheet, and then the same `ink` line.

### To watch
Find the sheet with `sheets`. Then keep sending `show`, with FROM as the number of patches that you have so far. This prints sheet 1's patches as they're drawn, until you press Ctrl-C:

```bash
exec 5<>/dev/tcp/127.0.0.1/9000
seen=0
echo 'show 1 0' >&5
while read -r word rest <&5; do
  case $word in
    patch) echo "patch $rest"; seen=$((seen + 1)) ;;
    sheet) [ "$seen" -lt "${rest#* }" ] || sleep 0.1 ;;
    ink) echo "show 1 $seen" >&5 ;;
    *) break ;;
  esac
done
```

## Limits
- **The network has to be trusted.** Anyone who can connect can see every sheet, and can drop every unheld one by sending `new`. Wrong keys aren't slowed, so a short key is quick to guess.
- **Give each sheet a fresh, long key.** Sheets end when the server stops, and their numbers start again after a restart. So a tablet that reuses a key could resume another visitor's sheet.
- **A sheet can fill after 40 to 80 seconds of writing** that's reported every 8 ms. Once it has 200,000 patches or more, `down` and `move` get `sheet_full`. The movement that reaches the limit is answered and kept in full.
- **The server keeps 32 sheets.** Beyond that, `new` drops the unheld sheet that has gone longest unused, or gets `no_room` if all 32 are held, counting the asker's. A use is an accepted `new`, `resume` or movement, and `show` isn't one.
- **A tablet that vanishes holds its sheet for up to 30 minutes,** if it doesn't close its connection. `resume` works meanwhile, but the sheet can't be dropped to make room.
- **Give the server at least 512 MB,** since 32 full sheets take about 330 MB. With 256 MB, tablets are cut off from about the 22nd full sheet, with no error line, and the server may need a restart.
- **With 512 MB there are 64 connections,** and the next gets `server_full`. One whose sheet was resumed elsewhere keeps its place until it closes.
- **The tablet's clock should tick every few milliseconds.** At 16 ms a fast stroke has faint bands, and at 50 it's a string of beads.

## What's proved and what's tested
`stet prove --thorough` checks the proofs, which cover every input. `stet test --thorough --scripts` runs the tests.

### What's proved
**The ink adds up.** The ink laid down plus the ink left equals the ink dipped, and the ink laid down is exactly what the patches hold. Every patch holds some, so a dry brush leaves nothing. Each bristle paints with its own ink, just as it would alone.

**A lifted brush leaves no mark,** and only `down` puts it back on the paper. The reply to a move has no patches either, if that move and the sample before it both have a pressure of 0.

**A patch that was sent never changes.** Each line gets one reply, before the next is read. A movement's reply is just its patches, in order and at most 10,240 of them, and then the account, or else one `error` line.

**The same movements give the same stroke,** at one size and with the same ink in each bristle, whatever the brush did before. The same LEFT isn't enough, but a full dip is, for every later stroke. The compiler also checks that patches are worked out with no clock, outside randomness or shared state. A connection's own brush starts large, dry and lifted, and only its own lines change it.

**A sheet keeps just what was drawn on it.** Its brush does what a connection's own would. Each movement's patches are added once, in order, and their ink adds up to the sheet's LAID. `show` gives exactly the patches asked for, as the very lines that a movement gives, with the sheet's count and account. It changes nothing, so watching never decides which sheets are kept.

**Nobody changes a kept sheet without its key.** A sheet has one holder at a time, made by `new` or by a `resume` with its key, and only the holder's movements draw on it. Resuming does to the brush exactly what `lift` does, and letting go does nothing to it.

**A sheet isn't dropped early.** The limits of 200,000 patches and 32 sheets hold as above, and the sheets refuse a request just when they should. None is dropped while there's room, while it's held, or ahead of an unheld one that has gone longer unused. A running server never reuses a number.

**A dip adds what was offered or what fits,** and nothing else adds ink. Each bristle gets at least its share, in proportion to its room and rounded down. It never gets more than its room, or less than a fuller one does, and a full dip fills them all.

**A stroke has one size.** Only `brush` changes the size, and that lifts the brush. Each bristle keeps as much ink as fits, and nothing else lowers DIPPED. A small brush never holds more than 100,000 units, or 2,500 in a bristle.

**A line is read as it was written, or else refused without changing anything.** The sheets are asked for nothing but what it says. A well-formed movement of a connection's own brush is refused only if it's a `move` that goes back in time within a stroke. The only refusal of a line that closes the connection is `bad_line`, which is sent first. A bad number, size or key gets another error, unless the line isn't UTF-8 or is too long.

### Where the proofs stop
- They cover lines of up to 256 bytes, from when a line has been read to when its reply is ready to send. They don't say that a reply arrives, or that a connection stays open. One that begins as HTTP or TLS is closed with no reply.
- The sheets' rules and a connection's are proved apart. The patches, counts and ink that a connection reports are proved to be what the sheets answered, but the code that joins the two is only tested. Nor is it proved that a tablet gets an error about a sheet only when the sheets refused its line, or that it gets the right one.
- They don't say where a bristle goes, how much ink it asks for, or that every step of the path is painted.
- They leave it to Stet's library to read and write decimal numbers.
- It's checked at run time that arithmetic doesn't overflow, and that a stroke's lengths are finite. A failure would close just that connection, with no reply, and leave its sheet as it was.

### What's only tested
**How strokes look** is only tested, at each size. That includes each patch's shade, that the brush follows the stylus's path, pressure and speed, and that a wet brush marks at all, even in a quick tap. It also includes the limits on a rest, that later patches don't reach back along a move with no pressure, and that a small brush goes on to use all of its ink. Two sets of a large brush's strokes are compared with recorded replies, byte for byte.

**How connections behave** is only tested too. Replies arrive whole, however the lines are split or delayed, and with other tablets drawing. A screen that doesn't read holds nobody up, and a connection lets go of its sheet when it ends or takes another. The tests also cover which error a bad word gets, the reply to `sheets`, the limits of 256 bytes and 30 minutes, and shutting down. `server_full` is tested on a listener that has two places.

## The code
| In src/ | What's there |
|-|-|
| main, talk, protocol, refusal, whole | The listener, one connection, its lines and replies, its errors, and whole numbers |
| brush, size | What each movement does to a brush, and what differs between the sizes |
| stylus, path, handle | Smoothing the samples, deciding when the handle moves (rests, taps and no pressure), and cutting its curve into steps |
| bristle, patch | Where each bristle goes and how much ink it asks for, and the shade of its mark |
| ink, sharing | The account of the ink, and how a dip is split |
| stall, rack, sheet, paper | Sharing the sheets among connections, the rules for holding and dropping them, one sheet, and its patches |
| track, repeatable | A model of painting and the rules about two brushes, which are only there for the claims |
| rules/ | A file of tests for each rule that spans modules, such as rests.tests. A module's own tests are beside it. |
| helpers/ | What the tests share |

test/run.stet tries the built server with the largest replies, full sheets and many tablets. The spec functions and the models have their own copies of the code's numbers on purpose, so that one slip can't change both.
