import ./patch { Shape }
import ./stylus { Point }

fn numbered(number: Int) -> Patch {
  point = Point { x: F64(number), y: 0.0 }
  Patch { shape: Shape { from: point, to: point, width: 1.0 }, ink: 1 }
}

type Count = Int where 0 <= it <= 1100
type Counts = List<Count> where it.size <= 5

test "paper agrees with a plain list" (batches: Counts, skipped: Count, limit: Count) {
  var paper = Paper(), model = List<Patch>()
  for size in batches {
    batch = List.filled_by(size, index => numbered(model.size + index))
    paper.add(batch)
    model.extend(batch)
    expect paper.count() == model.size
    expect paper.after(0, model.size) == model
    expect paper.after(skipped, limit) == model[min(skipped, model.size)..].first_items(limit)
  }
}

test "no patch is lost or repeated at the edge of a page" {
  size = page_size * each(1, 2) + each(-1, 0, 1)
  patches = List.filled_by(size, index => numbered(index))
  var paper = Paper()
  paper.add(patches)
  expect paper.after(0, size + 1) == patches
  expect paper.after(size - 1, 2) == [numbered(size - 1)]
  expect paper.after(size, 2).is_empty() and paper.after(Int.max_value(), 2).is_empty()
}
