// Measures the marks that a brush left.
import /src/patch { Patch }
import /src/stylus { Point }

pub fn ink_in(patches: [Patch]) -> Int { patches.sum(patch => patch.ink) }

pub fn center(patches: [Patch]) -> Point {
  var total = Point { x: 0.0, y: 0.0 }
  for patch in patches { total += patch.shape.to }
  total / F64(patches.size)
}

// How far the ink reaches from the x axis.
pub fn reach(patches: [Patch]) -> F64 {
  var farthest = 0.0
  for patch in patches {
    farthest = max(farthest, patch.shape.to.y.abs() + patch.shape.width / 2.0)
  }

  farthest
}

// How many separate bands of ink cross the upright line at x.
pub fn streaks_at(patches: [Patch], x: F64) -> Int {
  crossing = patches.map(patch => patch.shape).filter(shape => shape.from.x <= x <= shape.to.x)
  is_inked = List.filled_by(600, index => {
    y = F64(index - 300) / 10.0
    crossing.any(shape => (shape.to.y - y).abs() <= shape.width / 2.0)
  })

  var streaks = 0
  for index in 1..is_inked.size {
    if is_inked[index] and not is_inked[index - 1] { streaks += 1 }
  }

  streaks
}

// How opaque the patches make the paper at a point, from 0 to 1.
pub fn darkness(patches: [Patch], point: Point) -> F64 {
  var light = 1.0
  for patch in patches {
    if distance_to_line(point, patch.shape.from, patch.shape.to) <= patch.shape.width / 2.0 {
      light *= 1.0 - F64(patch.shade()) / 255.0
    }
  }

  1.0 - light
}

pub fn distance_to_line(point: Point, from: Point, to: Point) -> F64 {
  direction = (to - from).normalize_or_zero()
  along = (point - from).dot(direction).clamp(0.0, (to - from).length())
  (point - from - direction * along).length()
}
