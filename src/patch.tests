fn shade_of(ink: Load) -> Int {
  shape = Shape { from: Point { x: 0.0, y: 0.0 }, to: Point { x: 3.0, y: 4.0 }, width: 2.0 }
  Patch { shape, ink }.shade()
}

// The shape covers 13.14 square pixels, so a coat is about 26 units.
expect [1, 26, 52, 25_000].map(ink => shade_of(ink)) == [10, 160, 220, 255]

test "the faintest patch still has a shade" {
  shape = Shape { from: Point { x: 0.0, y: 0.0 }, to: Point { x: 900.0, y: 0.0 }, width: 20.0 }
  expect Patch { shape, ink: 1 }.shade() == 1
}
