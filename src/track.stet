// A plain model of painting, one bristle at a time, for brush.stet's claims. None of it runs.
import ./bristle { Bristle, Contact }
import ./handle { Step }
import ./ink { Load, bristle_count }
import ./patch { Patch }

// One bristle after some steps, with the ink that it has left and its mark in the last step.
spec data Track { bristle: Bristle, load: Load, mark: Patch? }

// What a bristle does by itself, knowing nothing of the other bristles or their ink.
spec fn alone(bristle: Bristle, load: Load, steps: [Step]) -> Track {
  claim result.load <= load

  step = steps.last() else return Track { bristle, load, mark: none }
  earlier = alone(bristle, load, steps[..steps.size - 1])
  (moved, touch) = dragged(earlier.bristle, step, earlier.load) else return earlier
  contact = touch else return Track { bristle: moved, load: earlier.load, mark: none }
  given = min(contact.wanted, earlier.load)
  mark = if given > 0 { some(Patch { shape: contact.shape, ink: given }) } else { none }
  Track { bristle: moved, load: earlier.load - given, mark }
}

// Whether a bristle and its load are what those steps would make of it alone.
pub spec fn has_followed(
  bristle: Bristle,
  load: Load,
  start: Bristle,
  start_load: Load,
  steps: [Step],
) -> Bool {
  track = alone(start, start_load, steps)
  identical(bristle, track.bristle) and load == track.load
}

// `drag` in a form that a claim can call. To a proof, it's none if `drag` panics.
fn dragged(bristle: Bristle, step: Step, load: Load) -> (Bristle, Contact?)? {
  var moved = copy bristle
  contact = moved.drag(step, load)
  (moved, contact)
}

// The marks that the bristles would each make alone, a step at a time.
pub spec fn marks(bristles: [Bristle], loads: [Load], steps: [Step]) -> [Patch] {
  if steps.is_empty() { return [] }
  marks(bristles, loads, steps[..steps.size - 1])
    + last_marks(bristles, loads, steps, bristle_count)
}

// Those of the first `count` bristles, in the last step.
pub spec fn last_marks(bristles: [Bristle], loads: [Load], steps: [Step], count: Int) -> [Patch] {
  if count <= 0 or count > bristles.size or count > loads.size { return [] }
  earlier = last_marks(bristles, loads, steps, count - 1)
  if alone(bristles[count - 1], loads[count - 1], steps).mark is some(mark) {
    earlier + [mark]
  } else {
    earlier
  }
}
