// One tablet's brush, which turns each movement into patches.
import ./bristle { Bristle }
import ./ink { Ink, Units, bristle_count, brush_capacity }
import ./patch { Patch }
import ./path { Path, Sample, Step, max_steps }

pub const max_patches = max_steps * bristle_count

pub type Movement = down(Sample) | move(Sample) | lift | dip(Units)

// Each stroke starts with fresh bristles, so only the ink carries over from the one before.
type Stroke { path: Path, bristles: List<Bristle> }

pub type Brush { pub readonly ink: Ink, stroke: Stroke? }

pub fn Brush.new() -> Brush {
  claim result.is_lifted() and result.ink.dipped == 0 and result.ink.laid == 0

  Brush { ink: Ink(), stroke: none }
}

pub fn Brush.is_lifted(self) -> Bool { @stroke is none }

// This may use no clock, random numbers or shared state, so the same movements give the same
// patches.
pub fn Brush.apply(edit self, movement: Movement) -> List<Patch> uses nothing {
  // The patches hold exactly the ink that left the brush, and none of them is without ink.
  claim if succeeds { @ink.laid == old @ink.laid + result.sum(patch => patch.ink) }
  claim if succeeds {
    result.all(patch => patch.ink > 0) and result.size <= max_patches
  }

  // Only a dip adds ink, and it adds what was offered or what fits.
  claim @ink.dipped - old @ink.dipped == match movement {
    :dip(offered) => min(offered, brush_capacity - (old @ink).loads.sum())
    else => 0
  }

  // Only `down` puts the brush on the paper, and it stays there until it's lifted or dipped.
  claim @is_lifted() == match movement {
    :down(_) => false
    :move(_) => (old self).is_lifted()
    :lift | :dip(_) => true
  }

  // A lifted brush never leaves a mark.
  claim if @is_lifted() { succeeds and result.is_empty() }

  // A movement that's refused changes nothing.
  claim if fails { movement is :move(_) and identical(self, old self) }

  match movement {
    :down(sample) => {
      touch = sample.first_touch()
      var bristles = List.filled_by(bristle_count, index => Bristle(index, touch))
      patches = paint(edit bristles, edit @ink, [touch])
      @stroke = Stroke { path: Path(sample), bristles }
      patches
    }
    :move(sample) => {
      edit stroke = @stroke else return []
      steps = stroke.path.advance(sample)
      paint(edit stroke.bristles, edit @ink, steps)
    }
    :lift => {
      @stroke = none
      []
    }
    :dip(offered) => {
      @stroke = none
      @ink.dip(offered)
      []
    }
  }
}

fn paint(edit bristles: [Bristle], edit ink: Ink, steps: [Step]) -> List<Patch> {
  claim ink.laid == old ink.laid + result.sum(patch => patch.ink) and ink.dipped == old ink.dipped
  claim result.all(patch => patch.ink > 0) and result.size <= steps.size * bristle_count

  var patches = List<Patch>()
  for step in steps {
    for index in 0..bristle_count {
      contact = bristles[index].drag(step, ink.loads[index]) else continue
      given = ink.lay(index, contact.wanted)
      if given > 0 { patches.push(Patch { shape: contact.shape, ink: given }) }
    }
  }

  patches
}
