import ./helpers/brushes { Movements }
import ./helpers/hand { at }

fn Sheet.all_patches(self) -> List<Patch> { @paper.after(0, @paper.count()) }

test "a sheet draws as a brush alone does, and keeps each patch" (movements: Movements) {
  var sheet = Sheet("k"), brush = Brush(), drawn = List<Patch>()
  for movement in [Movement.dip(900_000), :down(at(0.0, 0.0, 5, 0.5))] + movements {
    patches = brush.apply(movement) catch TimeWentBack(_) {
      expect sheet.draw(movement) fails Refusal.time_went_back
      continue
    }

    expect sheet.draw(movement) == patches
    drawn.extend(patches)
  }

  expect sheet.all_patches() == drawn and sheet.brush == brush
}

// A sheet with this many patches, and a wet brush that went down at time 100.
fn in_mid_stroke(count: Int) -> Sheet {
  var sheet = Sheet("k")
  _ = sheet.draw(:dip(1_000_000))
  dot = sheet.draw(:down(at(0.0, 0.0, 100, 0.5)))
  sheet.paper.add(List.filled(count - dot.size, Patch { ..dot[0], ink: 0 }))
  sheet
}

test "the movement that fills a sheet is kept in full" {
  var sheet = in_mid_stroke(199_999)
  patches = sheet.draw(:move(at(100.0, 0.0, 300, 0.5)))
  expect patches.size == 1000 and sheet.paper.after(199_999, 2000) == patches
}

test "a sheet of 200,000 patches refuses `down` and `move`, whatever their time" {
  var sheet = in_mid_stroke(200_000)
  before = copy sheet.brush
  expect sheet.draw(:down(at(9.0, 0.0, 200, 0.5))) fails Refusal.sheet_full
  expect sheet.draw(:move(at(9.0, 0.0, 200, 0.5))) fails Refusal.sheet_full
  expect sheet.draw(:move(at(9.0, 0.0, 99, 0.5))) fails Refusal.sheet_full
  expect sheet.brush == before and sheet.paper.count() == 200_000

  expect sheet.draw(:lift).is_empty() and sheet.draw(:dip(5)).is_empty()
  expect sheet.brush.ink.dipped == 1_000_005
  expect sheet.draw(:resize(:small)).is_empty() and sheet.brush.size == :small
  expect sheet.draw(:move(at(9.0, 0.0, 200, 0.5))) fails Refusal.sheet_full
}
