// Keeps track of disagreements that narrowing hasn't accounted for.

import sorted { SortedMap }
import ./layout { Blocks }
import ./report { Unsteady }
import ./verdict { Verdict }

// The ranges that disagreed, and have no finding or narrower disagreement within them so far. They
// come from halving, so no two of them overlap.
pub type Unexplained { by_first_block: SortedMap<Int, Unsteady> }
  claim @by_first_block.is_valid()
  claim every entry in @by_first_block.entries() { entry.key == entry.value.blocks.first }
  claim every a: Unsteady {
    every b: Unsteady {
      if @has(a) and @has(b) { a == b or not a.blocks.overlaps(b.blocks) }
    }
  }

pub fn Unexplained.new() -> Unexplained {
  claim every range: Unsteady { not result.has(range) }

  Unexplained { by_first_block: SortedMap.new() }
}

// Mixed generations in several blocks explain nothing yet, since the write may arrive before
// they're narrowed to one.
pub fn Unexplained.record(edit self, blocks: Blocks, verdict: Verdict) {
  proved require @nests(blocks)
  claim @is_after(old self, blocks, verdict)

  match verdict {
    :consistent => {}
    _ if blocks.count() == 1 => @drop_around(blocks)
    :mixed_generations => {}
    :culprit(site) => @narrow_to(Unsteady { blocks, site })
    :inconsistent => @narrow_to(Unsteady { blocks, site: none })
  }
}

// Returns those that have no unfinished range within them, in order of block.
pub fn Unexplained.unsteady(self, unfinished: [Blocks]) -> List<Unsteady> {
  claim every range: Unsteady {
    result.has(range)
      == (@has(range) and every blocks in unfinished { not range.blocks.contains(blocks) })
  }

  claim report.are_in_order(result)

  var rest = copy self
  for at, blocks in unfinished {
    invariant every range: Unsteady {
      rest.has(range)
        == (@has(range) and every done in unfinished[..at] { not range.blocks.contains(done) })
    }

    rest.drop_around(blocks)
  }

  rest.in_order()
}

fn Unexplained.in_order(self) -> List<Unsteady> {
  claim every range: Unsteady { result.has(range) == @has(range) }
  claim report.are_in_order(result)

  @by_first_block.values()
}

fn Unexplained.narrow_to(edit self, narrower: Unsteady) {
  proved require @nests(narrower.blocks)
  claim every range: Unsteady {
    @has(range)
      == (range == narrower
        or ((old self).has(range) and not range.blocks.contains(narrower.blocks)))
  }

  @drop_around(narrower.blocks)
  _ = @by_first_block.put(narrower.blocks.first, narrower)
}

// Drops the range that contains these blocks, if there is one.
fn Unexplained.drop_around(edit self, blocks: Blocks) {
  claim every range: Unsteady {
    @has(range) == ((old self).has(range) and not range.blocks.contains(blocks))
  }

  nearest = @by_first_block.iter().at_most(blocks.first).descending().first() else return
  if nearest.value.blocks.contains(blocks) { _ = @by_first_block.remove(nearest.key) }
}

// The claims above are written in terms of these definitions.

pub spec fn Unexplained.has(self, range: Unsteady) -> Bool {
  @by_first_block.get(range.blocks.first) == range
}

// Whether these blocks are all inside one of the ranges, or all outside them.
pub spec fn Unexplained.nests(self, blocks: Blocks) -> Bool {
  every range: Unsteady {
    if @has(range) and range.blocks.overlaps(blocks) { range.blocks.contains(blocks) }
  }
}

// A disagreement, or any finding on one block, takes the place of the range that contains it.
pub spec fn Unexplained.is_after(
  self,
  earlier: Unexplained,
  blocks: Blocks,
  verdict: Verdict,
) -> Bool {
  explains = verdict is :culprit(_) | :inconsistent
    or (verdict is :mixed_generations and blocks.count() == 1)
  every range: Unsteady {
    @has(range)
      == (range.is_from(blocks, verdict)
        or (earlier.has(range) and not (explains and range.blocks.contains(blocks))))
  }
}
