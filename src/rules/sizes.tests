// A small brush draws as a large one does at a third of the scale, and holds a tenth of the ink.
// `brush` changes the size, and keeps the ink that fits.
import server/scenarios { write_bytes }
import /src/brush { Brush, Movement, applied, holding }
import /src/helpers/brushes { dipped, line, painted, play, play_history }
import /src/helpers/hand { at }
import /src/helpers/marks { center, darkness, ink_in, reach, streaks_at }
import /src/helpers/tablets { first_ink, is_reply, large_ink, send, small_ink }
import /src/ink { Load, bristle_count, full_dip }
import /src/main { with_server }
import /src/size { BrushSize }
import /src/stylus { Point }

test "a firm stroke is solid black, and 13 to 20 pixels wide if small or about 48 if large" {
  (size, least, most) = each((BrushSize.small, 13, 20), (BrushSize.large, 47, 49))
  var brush = Brush()
  patches = play(edit brush, [
    :resize(size),
    :dip(full_dip),
    :down(at(50.0, 50.0, 0, 1.0)),
    :move(at(250.0, 50.0, 400, 1.0)),
  ])

  across = List.filled_by(100, y => darkness(patches, Point { x: 150.0, y: F64(y) }))
  width = across.count(dark => dark > 0.0)
  expect least <= width <= most

  // At either size, the edges are softer.
  expect across[50 - width / 3..=50 + width / 3].all(dark => dark > 0.98)
  expect if size is :small { brush.ink.left() > 60_000 } else { brush.ink.laid == 190_101 }
}

test "a small brush is about a third as wide, at any pressure" {
  movements = line(pressure: each(0.05, 0.2, 0.5, 1.0))
  expect 0.3 < reach(painted(movements, :small)) / reach(painted(movements)) < 0.37
}

// How far the bristles end up behind the handle.
fn trail_of(size: BrushSize) -> F64 {
  400.0 - center(painted(line(), size).last_items(bristle_count)).x
}

test "a small brush's bristles trail a third as far" {
  expect 0.3 < trail_of(:small) / trail_of(:large) < 0.37
}

test "a full small brush's dot is as wet and black as a large one's" {
  tap: List<Movement> = [:down(at(0.0, 0.0, 0))]
  small = painted(tap, :small)
  for index, large in painted(tap) {
    expect (3.0 * small[index].shape.width - large.shape.width).abs() < 1e-9
    expect large.shade() <= small[index].shade() < large.shade() + 8
  }
}

test "a small brush pools when it's slow" {
  slow = painted(line(ms_per_sample: 400)[..6], :small)
  steady = painted(line()[..6], :small)
  expect ink_in(slow) > 2 * ink_in(steady)
  expect reach(slow) > reach(steady) + 0.3
}

test "a small brush streaks when it's fast, even with a light touch" {
  pressure = each(0.2, 0.8)
  x = each(150.0, 250.0, 350.0)
  expect streaks_at(painted(line(pressure: pressure), :small), x) == 1
  expect streaks_at(painted(line(6, pressure), :small), x) >= 3
}

test "a dip fills a brush to what its size holds" with scenarios {
  with_server(() => {
    expect send("a", "brush small\n") == "ink 0 0 0\n"
    expect send("a", "dip 30000\n") == "ink 30000 0 30000\n"
    expect send("a", "dip 90000\ndip\nbrush large\n") == small_ink.repeat(3)
    expect send("a", "dip\n") == large_ink
  })
}

test "a small brush runs dry, having written with all the ink that it holds" {
  var brush = dipped(size: each(BrushSize.all))
  _ = brush.apply(:resize(:small))
  for _ in 0..30 { _ = play(edit brush, line()) }
  expect brush.ink.left() == 0 and brush.ink.laid == 100_000
  expect play(edit brush, line()).is_empty()
}

test "changing size needs no fresh dip, and loses no ink that fits" with scenarios {
  with_server(() => {
    expect send("a", "dip 80000\nbrush small\n") == "ink 80000 0 80000\n".repeat(2)
    expect send("a", "down 0 0 0.5 0\n").count("patch") == 40

    expect send("b", "dip\nbrush small\ndip\n") == large_ink + small_ink.repeat(2)
    expect send("b", "down 0 0 0.5 0\n").count("patch") == 40
  })
}

test "a brush that's made small gives its spare ink back to the well" with scenarios {
  with_server(() => {
    expect send("a", "dip\nbrush small\nbrush large\n") == large_ink + small_ink.repeat(2)
    expect send("a", "dip\n") == large_ink
    _ = send("a", "down 0 0 0.5 0\n")
    expect send("a", "brush small\n") == "ink 102600 2600 100000\n"
  })
}

test "spare ink is counted bristle by bristle" with scenarios {
  with_server(() => {
    drawn = send("a", "dip\ndown 0 0 1 0\nmove 1200 0 1 2400\nmove 1500 0 1 3000\n")
    expect drawn.ends_with("ink 1000000 903769 96231\n")
    expect send("a", "brush small\n") == "ink 999138 903769 95369\n"
    expect send("a", "dip\n") == "ink 1003769 903769 100000\n"
  })
}

test "a change of size and back leaves each bristle up to 2,500 units" (loads: [Load; 40]) {
  var brush = holding(loads)
  laid = brush.ink.laid
  for size in [BrushSize.small, :large] {
    expect brush.apply(:resize(size)).is_empty() and brush.size == size
    expect brush.ink.loads == loads.map(load => Load(min(load, 2_500)))
    expect brush.ink.laid == laid and brush.ink.dipped == laid + brush.ink.left()
  }
}

test "`brush` lifts the brush" with scenarios {
  (size, ink) = each(("large", "ink 1000000 2600 997400\n"), ("small", "ink 102600 2600 100000\n"))
  with_server(() => {
    _ = send("a", "dip\ndown 0 0 0.5 0\n")
    expect send("a", "brush {size}\nmove 100 0 0.5 200\n") == ink.repeat(2)
  })
}

test "asking for the size that it has is just a lift" (earlier: [Movement], size: BrushSize) {
  var brush = dipped(size: size)
  play_history(edit brush, earlier + line()[..2])
  expect applied(brush, :resize(brush.size)) == applied(brush, :lift)
}

test "a bad size is refused without spoiling the stroke" with scenarios {
  with_server(() => {
    _ = send("a", "dip\ndown 0 0 0.5 0\n")
    expect send("a", "brush Small\nbrush 3\n") == "error bad_size\n".repeat(2)
    expect is_reply(send("a", "move 100 0 0.5 200\n"), 1000, first_ink)
    goodbye = write_bytes("a", "brush\n", 1s)
    expect goodbye.bytes() == "error bad_line\n" and goodbye.is_closed()
  })
}

test "a sheet keeps its brush's size, and a new one starts large" with scenarios {
  with_server(() => {
    _ = send("a", "new lotus\nbrush small\n")
    expect send("b", "resume 1 lotus\n") == "sheet 1 0\nink 0 0 0\n"
    expect send("a", "brush large\nbrush huge\n") == "error sheet_taken\nerror bad_size\n"
    expect send("b", "dip\n") == small_ink
    expect send("b", "new lotus\ndip\n") == "sheet 2 0\nink 0 0 0\n" + large_ink
  })
}

test "a sheet's DIPPED falls when its brush is made small" with scenarios {
  with_server(() => {
    _ = send("a", "new k\ndip\ndown 0 0 0.5 0\nbrush small\n")
    expect send("b", "show 1 40\nresume 1 k\n") == "sheet 1 40\nink 102600 2600 100000\n".repeat(2)
    _ = send("b", "brush large\n")
    expect send("b", "dip\n") == "ink 1002600 2600 1000000\n"
  })
}
