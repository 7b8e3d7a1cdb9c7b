# Brush strokes from a stylus

A TCP server that turns a stylus's movements into brush marks. It smooths the path and drags 40 bristles along it, each with its own ink. They spread under pressure, trail through turns, pool when they're slow, and break into streaks when they're fast or nearly dry.

    stet build
    tmp/main --listen 127.0.0.1:9000

To paint a stroke into stroke.svg, run this in bash:

```bash
exec 3<>/dev/tcp/127.0.0.1/9000
printf '%s\n' dip 'down 40 120 0.2 0' 'move 90 90 0.9 300' 'move 220 70 0.8 500' \
  'move 380 90 0.7 580' 'move 540 60 0.1 640' lift >&3
awk 'BEGIN { print "<svg xmlns=\"http://www.w3.org/2000/svg\" viewBox=\"0 0 600 180\" stroke=\"black\" stroke-linecap=\"round\">" }
  $1 == "patch" { printf "<path d=\"M%s %s L%s %s\" stroke-width=\"%s\" opacity=\"%.3f\"/>\n", $2, $3, $4, $5, $6, $7 / 255 }
  END { print "</svg>" }' <(timeout 1 cat <&3) > stroke.svg
```

## The protocol
Each connection has its own brush, which starts dry and lifted. There's no sign-in, and nothing is saved. The tablet sends lines of text, and needn't wait for a reply before the next, as long as it keeps reading.

| Line | What it does |
|-|-|
| `dip` | Lifts the brush and fills it. It holds 1,000,000 units. |
| `dip UNITS` | Lifts the brush and adds that much ink, or as much as fits. |
| `down X Y PRESSURE TIME` | Puts the brush on the paper, which starts a new stroke. |
| `move X Y PRESSURE TIME` | Drags the brush. While it's lifted, this does nothing. |
| `lift` | Takes the brush off the paper. |

X and Y are pixels from -1,000,000 to 1,000,000, and PRESSURE is from 0 to 1. Those may have fractions. TIME is whole milliseconds from 0 up, by the tablet's clock, and can't go back within a stroke. A wet stroke is about 50 pixels wide at full pressure, and streaks at about 1,500 pixels a second.

The reply is up to 10,240 `patch` lines and then an `ink` line, or else one `error` line.

| Line | What it means |
|-|-|
| `patch X1 Y1 X2 Y2 WIDTH SHADE UNITS` | Draw a black line with round ends over what's there, at an opacity of SHADE / 255. If its ends meet, it's a disc. It holds UNITS of ink. |
| `ink DIPPED LAID LEFT` | The ink that this brush has taken up, has laid down and still holds. |
| `error bad_position`, `bad_pressure`, `bad_time`, `bad_units` or `time_went_back` | The line changed nothing, and the stroke can go on. |
| `error bad_line` or `server_full` | The connection closes. A bad line isn't a command, or is over 256 bytes. |

## What's proved and what's tested
**Proved, of the ink and the marks:**
- The ink laid down plus the ink left equals the ink dipped, and the ink laid down is exactly what the patches hold.
- Only a dip adds ink, and it adds what was offered or what fits. Every patch holds some ink, and a dry brush leaves nothing.
- A dip gives each bristle at least its proportion by room, rounded down, and never less than it gives a fuller one. A full dip fills them all.
- Each bristle paints with its own ink, just as it would alone, and ink never passes from one to another.
- A lifted brush leaves no mark, and only `down` puts it back on the paper.
- Two brushes with the same ink in each bristle give the same patches for the same `down` and moves, whatever they did before. The same LEFT isn't enough.
- One movement gives at most 10,240 patches.

**Proved, of a connection:**
- Its brush starts dry and lifted, and only its own lines change it.
- Each line gets one reply, before the next is read. So a later line can't change a patch that was sent.
- A well-formed line is read as it was written, and is refused only if it's a `move` that goes back in time within a stroke. Any other line is refused, and a refused line changes nothing.
- A line that isn't a command is answered before the server hangs up. A bad number in a command never makes it hang up.
- The reply is just that movement's patches, in order, and then the account, or else one `error` line.

The compiler also checks that a reply is worked out from the line and that tablet's brush alone, with no clock, outside randomness or shared state. So the same lines on a new connection give the same replies, whatever other tablets do.

**Where the proofs stop.** They cover the calls that return, from the line that the listener hands over to the bytes that it's given to send. They don't say that a connection stays open, and they leave it to Stet's library to read and write decimal numbers. They take a bristle's path, and how much ink it asks for, as bristle.stet and path.stet give them. They don't say that every step of the path is painted.

**Only tested:**
- That a wet brush marks at all, how strokes look, and each patch's shade.
- That the brush follows the stylus's path, pressure and speed, after pauses, tremors and jumps too.
- Which error a bad number gets.
- The limits of 256 bytes and 30 minutes, when a connection closes, and shutting down. `server_full` is tested on a listener that has two places.
- That replies arrive whole, however the lines are split or delayed, and with other tablets drawing.

**Checked at run time:** that arithmetic doesn't overflow, and that a stroke's lengths are finite. A failure would end just that connection.

## The code
In src/, talk.stet handles a connection, and protocol.stet its lines. brush.stet applies each movement: path.stet smooths it, bristle.stet says where each bristle goes and how much ink it asks for, ink.stet keeps the account, sharing.stet splits a dip, and patch.stet shades the result. track.stet and repeatable.stet are only there for the claims.
