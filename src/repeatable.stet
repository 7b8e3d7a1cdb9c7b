// What a stroke depends on. Those are rules about two brushes, so they're claimed of functions that
// draw with both. The server never calls them.
part of brush

// Draws the same stroke with any two brushes, whatever each has done before.
pub fn draw_with_both(
  take first: Brush,
  take second: Brush,
  start: Sample,
  moves: [Sample],
) -> ProofOnly<Bool> {
  claim succeeds and result

  spec began_alike = range_list(0, bristle_count).map(index => {
    first.size == second.size and first.ink.loads[index] == second.ink.loads[index]
  })

  spec is_same_ink = first.size == second.size and first.ink.loads == second.ink.loads
  var first_patches = first.apply(:down(start)), second_patches = second.apply(:down(start))
  for sample in moves {
    invariant first.stroke is some(one)
      and second.stroke is some(other)
      and identical(one.path, other.path)
      and every index in 0..bristle_count {
        if began_alike[index] {
          first.ink.loads[index] == second.ink.loads[index]
            and identical(one.bristles[index], other.bristles[index])
        }
      }

    invariant if is_same_ink { identical(first_patches, second_patches) }

    first_patches.append(first.apply(:move(sample)) catch _ { [] })
    second_patches.append(second.apply(:move(sample)) catch _ { [] })
  }

  // At one size, and with the same ink in each bristle, they give the same patches.
  spec is_repeated = not is_same_ink or identical(first_patches, second_patches)

  // What a bristle spends doesn't depend on what the others hold.
  spec is_own_ink = every index in 0..bristle_count {
    if began_alike[index] { first.ink.loads[index] == second.ink.loads[index] }
  }

  proof_only(is_repeated and is_own_ink)
}

// Whatever two brushes did before, a full dip at one size makes them draw alike from then on.
pub fn dip_both_and_draw(
  take first: Brush,
  take second: Brush,
  size: BrushSize,
  movements: [Movement],
) -> ProofOnly<Bool> {
  claim succeeds and result

  _ = first.apply(:resize(size))
  _ = second.apply(:resize(size))
  _ = first.apply(:dip(1_000_000))
  _ = second.apply(:dip(1_000_000))
  var first_patches = List<Patch>(), second_patches = List<Patch>()
  for movement in movements {
    invariant first.size == second.size and first.ink.loads == second.ink.loads
    invariant identical(first.stroke, second.stroke) and identical(first_patches, second_patches)

    first_patches.append(first.apply(movement) catch _ { [] })
    second_patches.append(second.apply(movement) catch _ { [] })
  }

  proof_only(identical(first_patches, second_patches))
}
