import ./helpers/brushes { dipped, line, painted, play }
import ./helpers/hand { at }
import ./helpers/marks { ink_in, streaks_at }
import ./ink { Load, full_dip }
import ./path { TimeWentBack }

test "a brush that's low on ink streaks, runs dry, and is restored by a dip" {
  var brush = dipped(50_000)
  expect streaks_at(play(edit brush, line()), 300.0) >= 3
  for _ in 0..12 { _ = play(edit brush, line()) }
  expect brush.ink.left() == 0 and brush.ink.laid == 50_000
  expect play(edit brush, line()).is_empty()
  expect play(edit brush, [Movement.dip(full_dip)] + line()) == painted(line())
}

test "a hovering stylus leaves nothing, and the next stroke isn't joined to the last" {
  var brush = dipped()
  _ = play(edit brush, line())
  expect play(edit brush, [each(Movement.lift, Movement.dip(5)), :move(at(600.0, 0.0, 900))])
    .is_empty()
  patches = play(edit brush, [:down(at(900.0, 0.0, 1000)), :move(at(920.0, 0.0, 1040))])
  expect not patches.is_empty() and patches.all(patch => patch.shape.from.x > 850.0)
}

test "a sample from the past is refused, and the stroke carries on as if it hadn't come" {
  movements = line()
  var brush = dipped()
  first_half = play(edit brush, movements[..10])
  expect brush.apply(:move(at(5.0, 500.0, 3))) fails TimeWentBack {}
  expect first_half + play(edit brush, movements[10..]) == painted(movements)
}

test "any movements give patches that can be drawn, and the ink adds up" (movements: [Movement]) {
  var brush = dipped(), on_paper = 0
  for movement in movements {
    patches = brush.apply(movement) catch TimeWentBack(_) { continue }
    on_paper += ink_in(patches)
    expect on_paper + brush.ink.left() == brush.ink.dipped
    expect patches.all(patch => patch.shape.from.is_finite() and patch.shape.to.is_finite())
    expect patches.all(patch => 0.2 < patch.shape.width / brush.size.scale < 30.0)
  }
}

// A lifted brush whose bristles hold these loads. Only this module's tests can make one.
pub fn holding(loads: [Load]) -> Brush {
  var brush = dipped()
  for index, load in loads { _ = brush.ink.lay(index, 25_000 - load) }
  brush
}

pub fn with_one_wet(wet: Int, load: Load) -> Brush {
  holding(List.filled_by(bristle_count, index => if index == wet { load } else { 0 }))
}

test "the one wet bristle marks at its own place in the bundle" {
  wet = each(0..bristle_count)
  touch = at(0.0, 0.0, 0)
  var brush = with_one_wet(wet, 25_000)
  var bristle = Bristle(wet, :large, first_touch(touch))
  contact = bristle.drag(first_touch(touch), 25_000) else panic("it's wet")
  expect brush.apply(:down(touch)) == [Patch { shape: contact.shape, ink: contact.wanted }]
  expect brush.ink.loads[wet] == 25_000 - contact.wanted
}

test "a brush paints what its bristles would each paint alone" (loads: [Load; 40]) {
  movements = line()[..5]
  var brush = holding(loads), count = 0
  together = play(edit brush, movements)
  for index, load in loads {
    var single = with_one_wet(index, load)
    alone = play(edit single, movements)
    expect alone.all(patch => together.has(patch))
    expect single.ink.left() == brush.ink.loads[index]
    count += alone.size
  }

  expect together.size == count
}

test "a `down` during a stroke starts a new one, at any time, with no line between them" {
  var brush = dipped()
  _ = play(edit brush, line(start: 5000))
  patches = play(edit brush, [:down(at(900.0, 0.0, 0)), :move(at(920.0, 0.0, 40))])
  expect not patches.is_empty() and patches.all(patch => patch.shape.from.x > 850.0)
}
