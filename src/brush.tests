import ./helpers/brushes { Movements, dipped, line, painted, play, play_history }
import ./helpers/hand { at }
import ./helpers/marks { ink_in, streaks_at }
import ./ink { Load, full_dip }
import ./path { TimeWentBack }

test "a brush that's low on ink streaks, runs dry, and is restored by a dip" {
  var brush = dipped(50_000)
  expect streaks_at(play(edit brush, line()), 300.0) >= 3
  for _ in 0..12 { _ = play(edit brush, line()) }
  expect brush.ink.left() == 0 and brush.ink.laid == 50_000
  expect play(edit brush, line()).is_empty()
  expect play(edit brush, [Movement.dip(full_dip)] + line()) == painted(line())
}

test "a hovering stylus leaves nothing, and the next stroke isn't joined to the last" {
  var brush = dipped()
  _ = play(edit brush, line())
  expect play(edit brush, [each(Movement.lift, Movement.dip(5)), :move(at(600.0, 0.0, 900))])
    .is_empty()
  patches = play(edit brush, [:down(at(900.0, 0.0, 1000)), :move(at(920.0, 0.0, 1040))])
  expect not patches.is_empty() and patches.all(patch => patch.shape.from.x > 850.0)
}

test "a sample from the past is refused, and the stroke carries on as if it hadn't come" {
  movements = line()
  var brush = dipped()
  first_half = play(edit brush, movements[..10])
  expect brush.apply(:move(at(5.0, 500.0, 3))) fails TimeWentBack {}
  expect first_half + play(edit brush, movements[10..]) == painted(movements)
}

test "any movements give patches that can be drawn, and the ink adds up" (movements: [Movement]) {
  var brush = dipped(), on_paper = 0
  for movement in movements {
    patches = brush.apply(movement) catch TimeWentBack(_) { continue }
    on_paper += ink_in(patches)
    expect on_paper + brush.ink.left() == brush.ink.dipped
    expect patches.all(patch => patch.shape.from.is_finite() and patch.shape.to.is_finite())
    expect patches.all(patch => 0.2 < patch.shape.width / brush.size.scale < 30.0)
  }
}

test "after a full dip, a stroke is the same whenever it's made" (earlier: [Movement], start: u32) {
  var brush = dipped()
  play_history(edit brush, earlier)
  _ = brush.apply(:dip(full_dip))
  expect play(edit brush, line(start: start)[..4]) == painted(line()[..4], brush.size)
}

test "after a full dip, any movements give the same patches, whatever came before" (
  earlier: Movements,
  size: BrushSize,
  later: Movements,
) {
  var used = dipped(), fresh = dipped(size: size)
  play_history(edit used, earlier + [Movement.resize(size), :dip(full_dip)])
  for movement in later + line()[..2] + line()[..2] {
    expected = fresh.apply(movement) catch TimeWentBack(_) { continue }
    expect used.apply(movement) == expected
    expect used.ink.loads == fresh.ink.loads
  }
}

// A lifted brush whose bristles hold these loads. Only this module's tests can make one.
pub fn holding(loads: [Load]) -> Brush {
  var brush = dipped()
  for index, load in loads { _ = brush.ink.lay(index, 25_000 - load) }
  brush
}

pub fn with_one_wet(wet: Int, load: Load) -> Brush {
  holding(List.filled_by(bristle_count, index => if index == wet { load } else { 0 }))
}

test "the one wet bristle marks at its own place in the bundle" {
  wet = each(0..bristle_count)
  touch = at(0.0, 0.0, 0)
  var brush = with_one_wet(wet, 25_000)
  var bristle = Bristle(wet, :large, first_touch(touch))
  contact = bristle.drag(first_touch(touch), 25_000) else panic("it's wet")
  expect brush.apply(:down(touch)) == [Patch { shape: contact.shape, ink: contact.wanted }]
  expect brush.ink.loads[wet] == 25_000 - contact.wanted
}

test "a brush paints what its bristles would each paint alone" (loads: [Load; 40]) {
  movements = line()[..5]
  var brush = holding(loads), count = 0
  together = play(edit brush, movements)
  for index, load in loads {
    var single = with_one_wet(index, load)
    alone = play(edit single, movements)
    expect alone.all(patch => together.has(patch))
    expect single.ink.left() == brush.ink.loads[index]
    count += alone.size
  }

  expect together.size == count
}

test "a stroke depends on each bristle's ink, and not on how it came by it" (earlier: [Movement]) {
  var used = dipped(600_000)
  play_history(edit used, earlier)

  // The used brush may be in the middle of a stroke, and at a later time.
  var fresh = holding(used.ink.loads)
  _ = fresh.apply(:resize(used.size))
  expect play(edit used, line()[..4]) == play(edit fresh, line()[..4])
}

test "brushes with the same total give different strokes, if their bristles hold it differently" {
  var even = dipped(25_000), uneven = with_one_wet(0, 25_000)
  expect even.ink.left() == uneven.ink.left()
  expect play(edit even, line()) != play(edit uneven, line())
}

test "a `down` during a stroke starts a new one, at any time, with no line between them" {
  var brush = dipped()
  _ = play(edit brush, line(start: 5000))
  patches = play(edit brush, [:down(at(900.0, 0.0, 0)), :move(at(920.0, 0.0, 40))])
  expect not patches.is_empty() and patches.all(patch => patch.shape.from.x > 850.0)
}

test "a small brush's stroke after a full dip owes nothing to its earlier ink" (loads: [Load; 40]) {
  long = line(ms_per_sample: 400) + [Movement.move(at(-400.0, 0.0, 20_000))]
  var brush = holding(loads)
  patches = play(edit brush, [Movement.resize(:small), :dip(100_000)] + long)
  expect patches == painted(long, :small) and ink_in(patches) == 100_000
}
