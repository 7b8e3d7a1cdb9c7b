// The sizes of brush. A case's name is what the tablet sends.

// `scale` applies to a brush's width and trail, and `capacity` is the ink that one bristle holds.
pub table BrushSize | scale: F64 | capacity: Int {
  small             | 1.0 / 3.0  | 2_500
  large             | 1.0        | 25_000
}
