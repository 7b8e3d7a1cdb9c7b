// The marks that the tablet draws.
import math { pi }
import ./ink { Load }
import ./stylus { Point }

// This much ink on a square pixel lets 1/e of the light through.
pub const units_per_coat = 2.0

// A line with round ends, in pixels. If its ends meet, it's a disc.
pub data Shape { from: Point, to: Point, width: F64 }

pub data Patch { shape: Shape, ink: Load }

pub fn Shape.length(self) -> F64 { (@to - @from).length() }

pub fn Shape.area(self) -> F64 { @width * (@length() + @width * pi / 4.0) }

// How opaque the patch is, from 1 to 255. Each coat lets through the same share of the light, so
// two patches drawn over each other are as dark as one that has the ink of both.
pub fn Patch.shade(self) -> Int {
  coats = F64(@ink) / (@shape.area() * units_per_coat)
  (255.0 * (1.0 - (-coats).exp())).round().to_int_clamped(1, 255)
}
