// Each bristle paints with its own ink. The brush's other rules are in rules/.
import ./helpers/brushes { dipped, line, play }
import ./helpers/hand { at }
import ./ink { Load }

// A lifted brush whose bristles hold these loads. Only this module's tests can make one.
pub fn holding(loads: [Load]) -> Brush {
  var brush = dipped()
  for index, load in loads { _ = brush.ink.lay(index, 25_000 - load) }
  brush
}

pub fn with_one_wet(wet: Int, load: Load) -> Brush {
  holding(List.filled_by(bristle_count, index => if index == wet { load } else { 0 }))
}

test "the one wet bristle marks at its own place in the bundle" {
  wet = each(0..bristle_count)
  touch = at(0.0, 0.0, 0)
  var brush = with_one_wet(wet, 25_000)
  var bristle = Bristle(wet, :large, first_touch(touch))
  contact = bristle.drag(first_touch(touch), 25_000) else panic("it's wet")
  expect brush.apply(:down(touch)) == [Patch { shape: contact.shape, ink: contact.wanted }]
  expect brush.ink.loads[wet] == 25_000 - contact.wanted
}

test "a brush paints what its bristles would each paint alone" (loads: [Load; 40]) {
  movements = line()[..5]
  var brush = holding(loads), count = 0
  together = play(edit brush, movements)
  for index, load in loads {
    var single = with_one_wet(index, load)
    alone = play(edit single, movements)
    expect alone.all(patch => together.has(patch))
    expect single.ink.left() == brush.ink.loads[index]
    count += alone.size
  }

  expect together.size == count
}
