// What a stroke depends on. These are rules about two brushes, so each is claimed of a function
// that draws with both, whatever each has done before. The server never calls them.
part of brush

// The patches that each brush drew.
pub data Drawings { first: List<Patch>, second: List<Patch> }

// At one size, and with the same ink in each bristle, two brushes give the same patches.
pub fn same_ink_gives_same_stroke(
  take first: Brush,
  take second: Brush,
  start: Sample,
  moves: [Sample],
) -> Drawings {
  require first.size == second.size and first.ink.loads == second.ink.loads
  claim succeeds and identical(result.first, result.second)

  var first_patches = first.apply(:down(start)), second_patches = second.apply(:down(start))
  for sample in moves {
    invariant first.ink.loads == second.ink.loads
    invariant identical(first.stroke, second.stroke) and identical(first_patches, second_patches)

    first_patches.append(first.apply(:move(sample)) catch _ { [] })
    second_patches.append(second.apply(:move(sample)) catch _ { [] })
  }

  Drawings { first: first_patches, second: second_patches }
}

// What one bristle spends in a stroke doesn't depend on what the others hold.
pub fn bristle_ignores_the_others_ink(
  edit first: Brush,
  edit second: Brush,
  index: BristleIndex,
  start: Sample,
  moves: [Sample],
) {
  require first.size == second.size and first.ink.loads[index] == second.ink.loads[index]
  claim succeeds and first.ink.loads[index] == second.ink.loads[index]

  _ = first.apply(:down(start))
  _ = second.apply(:down(start))
  for sample in moves {
    invariant first.ink.loads[index] == second.ink.loads[index]
    invariant first.stroke is some(one)
      and second.stroke is some(other)
      and identical(one.path, other.path)
      and identical(one.bristles[index], other.bristles[index])

    _ = first.apply(:move(sample)) catch _ {}
    _ = second.apply(:move(sample)) catch _ {}
  }
}

// After a full dip at one size, two brushes give the same patches for any later movements.
pub fn full_dip_resets_any_brush(
  take first: Brush,
  take second: Brush,
  size: BrushSize,
  movements: [Movement],
) -> Drawings {
  claim succeeds and identical(result.first, result.second)

  _ = first.apply(:resize(size))
  _ = second.apply(:resize(size))
  _ = first.apply(:dip(1_000_000))
  _ = second.apply(:dip(1_000_000))
  var first_patches = List<Patch>(), second_patches = List<Patch>()
  for movement in movements {
    invariant first.size == second.size and first.ink.loads == second.ink.loads
    invariant identical(first.stroke, second.stroke) and identical(first_patches, second_patches)

    first_patches.append(first.apply(movement) catch _ { [] })
    second_patches.append(second.apply(movement) catch _ { [] })
  }

  Drawings { first: first_patches, second: second_patches }
}
