// The patches on a sheet, in order. Each movement edits a copy of its sheet, so all but the latest
// patches are kept in pages that the copies share.
import ./patch { Patch }

const page_size = 512

pub type Whole = Int where it >= 0

pub type Paper { pages: List<Frozen<List<Patch>>>, latest: List<Patch> }

pub fn Paper.new() -> Paper { Paper { pages: [], latest: [] } }

pub fn Paper.count(self) -> Int { @pages.size * page_size + @latest.size }

pub fn Paper.add(edit self, patches: [Patch]) {
  for patch in patches { @push(patch) }
}

fn Paper.push(edit self, patch: Patch) {
  @latest.push(patch)
  if @latest.size == page_size { @pages.push(Frozen.of(replace(edit @latest, []))) }
}

// Skips the first `skipped` patches, and returns the next `limit`, or as many as there are.
pub fn Paper.after(self, skipped: Whole, limit: Size) -> List<Patch> {
  if skipped >= @count() { return [] }
  List.filled_by(min(limit, @count() - skipped), index => @at(skipped + index))
}

fn Paper.at(self, index: Int) -> Patch {
  page = @pages.get(index / page_size) else return @latest[index % page_size]
  page.value[index % page_size]
}
