// The same movements give the same patches, at the same size and with the same ink in each bristle.
// So a full dip makes any brush as good as new.
import codec
import sha256
import tasks
import server/scenarios
import /src/brush { Movement, holding, with_one_wet }
import /src/helpers/brushes { Movements, dipped, line, painted, play, play_history }
import /src/helpers/hand { at }
import /src/helpers/marks { ink_in }
import /src/helpers/tablets { send, stroke_end, stroke_start }
import /src/ink { Load, full_dip }
import /src/main { with_server }
import /src/path { TimeWentBack }
import /src/size { BrushSize }

test "a stroke depends on each bristle's ink, and not on how it came by it" (earlier: [Movement]) {
  var used = dipped(600_000)
  play_history(edit used, earlier)

  // The used brush may be in the middle of a stroke, and at a later time.
  var fresh = holding(used.ink.loads)
  _ = fresh.apply(:resize(used.size))
  expect play(edit used, line()[..4]) == play(edit fresh, line()[..4])
}

test "brushes with the same total give different strokes, if their bristles hold it differently" {
  var even = dipped(25_000), uneven = with_one_wet(0, 25_000)
  expect even.ink.left() == uneven.ink.left()
  expect play(edit even, line()) != play(edit uneven, line())
}

test "after a full dip, a stroke is the same whenever it's made" (earlier: [Movement], start: u32) {
  var brush = dipped()
  play_history(edit brush, earlier)
  _ = brush.apply(:dip(full_dip))
  expect play(edit brush, line(start: start)[..4]) == painted(line()[..4], brush.size)
}

test "after a full dip, any movements give the same patches, whatever came before" (
  earlier: Movements,
  size: BrushSize,
  later: Movements,
) {
  var used = dipped(), fresh = dipped(size: size)
  play_history(edit used, earlier + [Movement.resize(size), :dip(full_dip)])
  for movement in later + line()[..2] + line()[..2] {
    expected = fresh.apply(movement) catch TimeWentBack(_) { continue }
    expect used.apply(movement) == expected
    expect used.ink.loads == fresh.ink.loads
  }
}

test "a small brush's stroke after a full dip owes nothing to its earlier ink" (loads: [Load; 40]) {
  long = line(ms_per_sample: 400) + [Movement.move(at(-400.0, 0.0, 20_000))]
  var brush = holding(loads)
  patches = play(edit brush, [Movement.resize(:small), :dip(100_000)] + long)
  expect patches == painted(long, :small) and ink_in(patches) == 100_000
}

test "a full dip resets a small brush, for every later stroke" with scenarios {
  stroke = "down 0 0 1 0\nmove 400 0 1 800\n"
  with_server(() => {
    _ = send("a", "brush small\ndip\n")
    _ = send("b", "dip\nbrush small\ndip\n")
    for lines in [stroke, stroke, "brush large\n", stroke] {
      expect send("a", lines) == send("b", lines)
    }
  })
}

test "tablets that draw at once each get the stroke that they'd get alone" with scenarios {
  with_server(() => {
    alone = send("alone", stroke_start + stroke_end)
    together = simulate(only: [], () => tasks.map_index(3, index => {
      send("tablet-{index}", stroke_start) + send("tablet-{index}", stroke_end)
    }))

    expect together.all(reply => reply == alone)
  })
}

// The SHA-256 of the replies, so that a test notices a change to any byte.
fn digest_of(lines: [Text]) -> Text {
  var replies = sha256.Sha256()
  for line in lines { replies.add(send("a", line)) }
  codec.hex(replies.digest())
}

// Six strokes, from fast to slow and from dry to wet, at every tenth of pressure.
fn varied_line(index: Int) -> Text {
  sample = "{index * index % 90} {index * 7 % 50} {F64(index % 11) / 10.0} {index * index / 3}"
  match index % 20 {
    0 => if index == 60 { "dip\n" } else { "dip 30000\n" }
    1 => "down {sample}\n"
    18 => "lift\n"
    else => "move {sample}\n"
  }
}

test "a large brush's varied strokes get the recorded replies" with scenarios {
  with_server(() => {
    expect digest_of(List.filled_by(120, index => varied_line(index)))
      == "f9a39eab4921f4a780c1cad0a576e0cec66f4dda3aabd89904e637b86412aec9"
  })
}

// Each move goes 10 pixels or more, at a pressure of 0.1 or more, and takes from 0 to 3,000 ms.
fn firm_strokes() -> List<Text> {
  var lines = List<Text>(), x = 0, y = 0, time = 0
  for index in 0..120 {
    (dx, dy) = [(10, 0), (-10, 0), (6, 8), (0, -10), (45, 20), (-8, 6), (-30, -25)][index % 7]
    x += dx
    y += dy
    time += [0, 1, 8, 15, 16, 0, 40, 200, 3000][index % 9]
    sample = "{x} {y} {F64(max(index * 4 % 11, 1)) / 10.0} {time}"
    lines.push(if index % 20 == 0 { "dip 300000\ndown {sample}\n" } else { "move {sample}\n" })
  }

  lines
}

test "a large brush's firm strokes, in long moves, get the recorded replies" with scenarios {
  with_server(() => {
    expect digest_of(firm_strokes())
      == "51b86867725bf60fea8d9912be0e83ec705c36599410aa21fd87bdc1d9ee5c68"
  })
}
