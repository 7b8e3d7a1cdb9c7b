// One tablet's brush, which turns each movement into patches.
part repeatable

import ./bristle { Bristle }
import ./handle { Step }
import ./ink { BristleIndex, Ink, Units, bristle_count, capacity, is_shared_fairly, total_room }
import ./patch { Patch }
import ./path { Path, first_touch }
import ./size { BrushSize }
import ./stylus { Sample }
import ./track { has_followed, last_marks, marks }

const max_patches = 10_240  // as README.md promises, so the claim holds handle.stet to it

pub type Movement = down(Sample) | move(Sample) | lift | dip(Units) | resize(BrushSize)

// Each stroke starts with fresh bristles, so only the ink carries over from the one before.
type Stroke { path: Path, bristles: List<Bristle> }
  claim @bristles.size == bristle_count

pub type Brush { pub readonly ink: Ink, pub readonly size: BrushSize, stroke: Stroke? }
  // A small brush never holds more than 100,000 units, nor any bristle more than its part of them.
  claim if @size is :small {
    every load in @ink.loads { load <= 2_500 }
  }
  claim if @size is :small { @ink.loads.sum() <= 100_000 }
  // A stroke is drawn at the brush's size.
  claim if @stroke is some(stroke) {
    every bristle in stroke.bristles { bristle.size == @size }
  }

pub fn Brush.new() -> Brush {
  claim result.is_lifted() and result.ink.dipped == 0 and result.ink.laid == 0
  claim result.size is :large

  Brush { ink: Ink(), size: :large, stroke: none }
}

pub fn Brush.is_lifted(self) -> Bool { @stroke is none }

// Whether the time is before that of the latest sample in the stroke that's being drawn.
pub spec fn Brush.is_past(self, time: Int) -> Bool {
  @stroke is some(stroke) and time < stroke.path.latest_time()
}

// Whether the latest sample in the stroke that's being drawn had any pressure.
spec fn Brush.is_pressed(self) -> Bool {
  @stroke is some(stroke) and stroke.path.latest_pressure() != 0.0
}

// This may use no clock, random numbers or shared state, so the same movements give the same
// patches.
pub fn Brush.apply(edit self, movement: Movement) -> List<Patch> uses nothing {
  // The patches hold exactly the ink that left the brush, and none of them is without ink.
  claim if succeeds { @ink.laid == old @ink.laid + result.sum(patch => patch.ink) }
  claim if succeeds {
    result.all(patch => patch.ink > 0) and result.size <= max_patches
  }

  // Only a dip adds ink, and it adds what was offered or what fits. Only a resize gives any back.
  claim @ink.dipped - old @ink.dipped == match movement {
    :dip(offered) => min(offered, total_room((old @ink).loads, @size))
    :resize(_) => @ink.loads.sum() - (old @ink).loads.sum()
    else => 0
  }

  // Ink never passes between bristles: none loses any in a dip, and none gains any otherwise.
  claim every index, load in @ink.loads {
    earlier = (old @ink).loads[index]
    if movement is :dip(_) { load >= earlier } else { load <= earlier }
  }

  claim if movement is :dip(_) { is_shared_fairly((old @ink).loads, @ink.loads, @size) }

  // A full dip leaves every bristle just full, so later strokes owe nothing to the earlier ones.
  claim if movement is :dip(offered) and offered >= bristle_count * capacity(@size) {
    every load in @ink.loads { load == capacity(@size) }
  }

  // Only a resize changes the size. It's a lift, in which each bristle keeps what it can hold.
  claim @size == if movement is :resize(size) { size } else { old @size }
  claim if movement is :lift { identical(@ink, old @ink) }
  claim if movement is :resize(_) {
    every index, load in @ink.loads { load == min((old @ink).loads[index], capacity(@size)) }
  }

  // A dry brush leaves nothing.
  claim if succeeds and (old @ink).loads.sum() == 0 { result.is_empty() }

  // Only `down` puts the brush on the paper, and only `move` keeps it there.
  claim @is_lifted() == match movement {
    :down(_) => false
    :move(_) => (old self).is_lifted()
    :lift | :dip(_) | :resize(_) => true
  }

  // A lifted brush never leaves a mark.
  claim if @is_lifted() { succeeds and result.is_empty() }

  // Nor does a move with no pressure at either end.
  claim if succeeds and movement is :move(sample) and sample.pressure == 0.0 {
    (old self).is_pressed() or result.is_empty()
  }

  // A movement is refused only if it goes back from the stroke's latest sample.
  claim fails == (movement is :move(sample) and (old self).is_past(sample.time))
  claim if succeeds and @stroke is some(stroke) {
    movement is :down(sample) | :move(sample)
      and stroke.path.latest_time() == sample.time
      and identical(stroke.path.latest_pressure(), sample.pressure)
  }

  // A movement that's refused changes nothing.
  claim if fails { movement is :move(_) and identical(self, old self) }

  match movement {
    :down(sample) => {
      touch = first_touch(sample)
      var bristles = List.filled_by(bristle_count, index => Bristle(index, @size, touch))
      patches = paint(edit bristles, edit @ink, [touch])
      @stroke = Stroke { path: Path(sample), bristles }
      patches
    }
    :move(sample) => {
      edit stroke = @stroke else return []
      steps = stroke.path.advance(sample)
      paint(edit stroke.bristles, edit @ink, steps)
    }
    :lift => {
      @stroke = none
      []
    }
    :dip(offered) => {
      @stroke = none
      @ink.dip(offered, @size)
      []
    }
    :resize(size) => {
      @stroke = none
      @size = size
      @ink.give_back_spare(size)
      []
    }
  }
}

// `apply` in a form that a claim can call.
pub fn applied(brush: Brush, movement: Movement) -> (Brush, List<Patch>) {
  var after = copy brush
  patches = after.apply(movement)
  (after, patches)
}

fn paint(edit bristles: [Bristle], edit ink: Ink, steps: [Step]) -> List<Patch> {
  proved require bristles.size == bristle_count

  claim ink.laid == old ink.laid + result.sum(patch => patch.ink) and ink.dipped == old ink.dipped
  claim result.all(patch => patch.ink > 0) and result.size <= steps.size * bristle_count
  spec is_hovering = steps.all(step => step.pressure == 0.0)
  claim if is_hovering { result.is_empty() }

  // Each bristle paints with its own ink, just as it would with no others beside it.
  spec starts = old bristles
  spec loads = (old ink).loads
  claim identical(result, marks(starts, loads, steps))
  claim every index in 0..bristle_count {
    has_followed(bristles[index], ink.loads[index], starts[index], loads[index], steps)
  }

  claim every index in 0..bristle_count { bristles[index].size == starts[index].size }

  var patches = List<Patch>()
  for done, step in steps {
    spec earlier = marks(starts, loads, steps[..done])

    invariant identical(patches, earlier)
    invariant if is_hovering { patches.is_empty() }
    invariant every index in 0..bristle_count {
      has_followed(bristles[index], ink.loads[index], starts[index], loads[index], steps[..done])
    }

    for index in 0..bristle_count {
      invariant identical(patches, earlier + last_marks(starts, loads, steps[..done + 1], index))
      invariant if is_hovering { patches.is_empty() }
      invariant every other in 0..bristle_count {
        taken = steps[..if other < index { done + 1 } else { done }]
        has_followed(bristles[other], ink.loads[other], starts[other], loads[other], taken)
      }

      contact = bristles[index].drag(step, ink.loads[index]) else continue
      given = ink.lay(index, contact.wanted)
      if given > 0 { patches.push(Patch { shape: contact.shape, ink: given }) }
    }
  }

  patches
}
