// The sizes of brush. A case's name is what the tablet sends.

// `scale` applies to a brush's width and trail, and `full_load` is what a dip fills a bristle to.
pub table BrushSize | scale: F64 | full_load: Int {
  small             | 1.0 / 3.0  | 2_500
  large             | 1.0        | 25_000
}
