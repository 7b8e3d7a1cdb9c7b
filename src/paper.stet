// The patches on a sheet, in order. Each movement edits a copy of its sheet, so all but the latest
// patches are kept in pages that the copies share.
import ./patch { Patch }
import ./whole { Whole }

const page_size = 512

pub type Paper {
  pub readonly patches: ProofOnly<List<Patch>>,  // the same, as one plain list
  pages: List<Frozen<List<Patch>>>,
  latest: List<Patch>,
}
  claim @latest.size < page_size and @patches.size == @pages.size * page_size + @latest.size
  claim identical(@latest, @patches[@pages.size * page_size..])
  claim every index, page in @pages {
    identical(page.value, @patches[index * page_size..(index + 1) * page_size])
  }

pub fn Paper.new() -> Paper {
  claim result.patches.is_empty()

  Paper { patches: proof_only([]), pages: [], latest: [] }
}

pub fn Paper.count(self) -> Int {
  claim result == @patches.size

  @pages.size * page_size + @latest.size
}

pub fn Paper.add(edit self, patches: [Patch]) {
  claim identical(@patches, old @patches + patches)

  for patch in patches { @push(patch) }
}

fn Paper.push(edit self, patch: Patch) {
  claim identical(@patches, old @patches + [patch])

  @patches = proof_only(@patches + [patch])
  @latest.push(patch)
  if @latest.size == page_size { @pages.push(Frozen.of(replace(edit @latest, []))) }
}

// Skips the first `skipped` patches, and returns the next `limit`, or as many as there are.
pub fn Paper.after(self, skipped: Whole, limit: Size) -> List<Patch> {
  claim is_window(result, @patches, skipped, limit)

  if skipped >= @count() { return [] }
  List.filled_by(min(limit, @count() - skipped), index => @at(skipped + index))
}

pub spec fn is_window(shown: [Patch], all: [Patch], skipped: Whole, limit: Int) -> Bool {
  shown.size == min(limit, max(all.size - skipped, 0))
    and every index, patch in shown { identical(patch, all[skipped + index]) }
}

fn Paper.at(self, index: Int) -> Patch {
  proved require 0 <= index < @patches.size
  claim identical(result, @patches[index])

  page = @pages.get(index / page_size) else return @latest[index % page_size]
  page.value[index % page_size]
}
