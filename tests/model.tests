// Compares audits with a model that hauls every byte, and uses none of the package's arithmetic.

import parityaudit { Auditor, Blocks, ErasureCode, Layout, MixedBlock, Repair, Report, Unsteady }
import parityaudit/simulation { Cluster }

// Three data sites with one, two or three parities, and a code with sites that look alike.
table Code | rows: List<List<u8>> {
  raid5    | [[1, 1, 1]]
  raid6    | [[1, 1, 1], [1, 2, 4]]
  triple   | [[1, 1, 1], [1, 2, 4], [1, 4, 16]]
  lopsided | [[1, 1, 0], [3, 3, 1]]
}

const blocks = 7
const block_size = 10
const shard_size = 64  // The last block is short.

type Block = Int where 0 <= it < blocks
type Offset = Int where 0 <= it < shard_size
type Step = damage(u8, Offset, u8) | write(Block) | pause(u8) | resume(u8) | lose_write(u8, Block)
type Steps = List<Step> where it.size <= 12

// The last write to each block, or 0 if there has been none.
type Writes = [u64; blocks]

// The cluster, and the model's own record of which writes each site has.
type World {
  code: Code,
  cluster: Cluster,
  paused: Set<Int> = Set(),
  // For each site, the writes that it has, and those that it will have once it catches up.
  applied: List<Writes>,
  due: List<Writes>,
}

fn World.new(code: Code, seed: u64) -> World {
  layout = Layout { code: ErasureCode.from_rows(code.rows), shard_size, block_size }
  unwritten = List.filled(layout.code.sites(), [u64(0); blocks])
  World { code, cluster: Cluster(layout, seed), applied: unwritten, due: unwritten }
}

fn World.sites(self) -> Int { 3 + @code.rows.size }

fn World.apply(edit self, step: Step) {
  match step {
    :damage(site, offset, mask) => @cluster.damage(Int(site) % @sites(), offset, mask)
    :write(block) => {
      @cluster.write(block)
      for edit writes in @due { writes[block] = @cluster.generation }
    }
    // Site 0 is never paused, so a write that one site has missed has reached another.
    :pause(pick) => {
      site = 1 + Int(pick) % (@sites() - 1)
      @cluster.pause(site)
      @paused.add(site)
    }
    :resume(pick) => {
      site = 1 + Int(pick) % (@sites() - 1)
      @cluster.resume(site)
      _ = @paused.swap_remove(site)
    }
    // The site loses this write, along with any that were waiting for it, and then carries on.
    :lose_write(pick, block) => {
      site = 1 + Int(pick) % (@sites() - 1)
      @apply(:pause(pick))
      @apply(:write(block))
      @cluster.lose_writes(site)
      @due[site] = @applied[site]
      @apply(:resume(pick))
    }
  }

  for site in 0..@sites() {
    if not @paused.has(site) { @applied[site] = @due[site] }
  }
}

fn product(a: u8, b: u8) -> u8 {
  if b == 0 { return 0 }
  doubled = (a <<% 1) ^ if a >= 0x80 { 0x1d } else { 0 }
  product(doubled, b / 2) ^ if b % 2 == 1 { a } else { 0 }
}

// A column has one byte from each site.
fn World.is_valid(self, column: [u8]) -> Bool {
  for index, row in @code.rows {
    parity = product(column[0], row[0]) ^ product(column[1], row[1]) ^ product(column[2], row[2])
    if parity != column[3 + index] { return false }
  }

  true
}

fn World.can_be_mended_at(self, site: Int, column: [u8]) -> Bool {
  var mended = copy column
  for byte in 0..256 {
    mended[site] = u8(byte)
    if @is_valid(mended) { return true }
  }

  false
}

// A disagreement has the one site that could mend it, if there's just one.
type Reading = agrees | mixed | disagrees(Size?)

fn World.read(self, range: Blocks) -> Reading {
  for block in range.first..range.end {
    if @applied.any(writes => writes[block] != @applied[0][block]) { return :mixed }
  }

  sites = List.filled_by(@sites(), site => Size(site))
  var bad_columns = List<List<u8>>()
  for offset in range.first * block_size..min(range.end * block_size, shard_size) {
    column = sites.map(site => @cluster.shard(site)[offset])
    if not @is_valid(column) { bad_columns.push(column) }
  }

  if bad_columns.is_empty() { return :agrees }
  suspects = sites.filter(site => bad_columns.all(column => @can_be_mended_at(site, column)))
  :disagrees(if suspects.size == 1 { suspects[0] } else { none })
}

fn World.list_block(self, block: Size, edit report: Report) {
  match @read(Blocks { first: block, end: block + 1 }) {
    :agrees => {}
    :mixed => {
      generations = @applied.map(writes => some(writes[block]))
      report.mixed_generations.push(MixedBlock { block, generations })
    }
    :disagrees(some(site)) =>
      report.repairs.push(Repair { block, site, generation: @applied[0][block] })
    :disagrees(none) => report.inconsistent.push(block)
  }
}

fn World.expected_report(self) -> Report {
  var report = Report {}
  for block in 0..blocks { @list_block(block, edit report) }
  report
}

test "an audit finds what hauling the shards would" (code: Code, steps: Steps, seed: u64) {
  var world = World(code, seed)
  for step in steps { world.apply(step) }

  var auditor = Auditor(world.cluster.layout, seed), carried = 0, rounds = 0
  while auditor.request() is some(request) {
    replies = world.cluster.ask_all(request)
    for reply in replies { carried += request.size + reply.size }
    rounds += 1
    auditor.receive(replies)
  }

  found = auditor.report()
  expect found == Report { ..world.expected_report(), bytes_exchanged: carried, rounds }

  // Seven blocks are halved three times, and each reported block costs two ranges each time.
  reported = found.repairs.size + found.inconsistent.size + found.mixed_generations.size
  expect rounds <= 4 and carried <= world.sites() * (13 * rounds + 32 * (1 + 2 * 3 * reported))
}

// The ranges that disagreed and have nothing inside them in the report, taken narrowest first.
fn unsteady_among(disagreed: [Unsteady], report: Report) -> List<Unsteady> {
  single_blocks = report.repairs.map(repair => repair.block)
    + report.inconsistent
    + report.mixed_generations.map(mixed => mixed.block)
  var listed = report.unfinished + single_blocks.map(first => Blocks { first, end: first + 1 })
  var unsteady = List<Unsteady>()
  for entry in disagreed.sorted_by(each => each.blocks.count()) {
    if listed.any(inner => entry.blocks.has(inner.first) and entry.blocks.has(inner.end - 1)) {
      continue
    }

    listed.push(entry.blocks)
    unsteady.push(entry)
  }

  unsteady.sorted_by(entry => entry.blocks.first)
}

// What happens before a round, and the bytes that are misread in that round alone.
data Round { steps: List<Step>, misreads: List<(u8, Offset, u8)> }
  where steps.size <= 2 and misreads.size <= 2

test "after every round, the report has what hauling each range would have shown" (
  code: Code,
  rounds: [Round; 4],
  seed: u64,
) {
  var world = World(code, seed), auditor = Auditor(world.cluster.layout, seed)
  var expected = Report { unfinished: [Blocks { first: 0, end: blocks }] }
  var disagreed = List<Unsteady>()
  for round in rounds {
    request = auditor.request() else break
    for step in round.steps { world.apply(step) }
    var seen = copy world
    for (site, offset, mask) in round.misreads { seen.apply(:damage(site, offset, mask)) }
    auditor.receive(seen.cluster.ask_all(request))

    for range in replace(edit expected.unfinished, []) {
      reading = seen.read(range)
      if reading is :disagrees(site) { disagreed.push(Unsteady { blocks: range, site }) }
      if range.count() == 1 {
        seen.list_block(range.first, edit expected)
      } else if reading is not :agrees {
        middle = (range.first + range.end) / 2
        expected.unfinished.push(Blocks { first: range.first, end: middle })
        expected.unfinished.push(Blocks { first: middle, end: range.end })
      }
    }

    found = auditor.report()
    expect found.repairs == expected.repairs.sorted_by(repair => repair.block)
    expect found.inconsistent == expected.inconsistent.sorted()
    expect found.mixed_generations == expected.mixed_generations.sorted_by(mixed => mixed.block)
    expect found.unfinished == expected.unfinished
    expect found.unsteady == unsteady_among(disagreed, expected)
    expect found.is_clean() == (expected.is_clean() and disagreed.is_empty())
  }
}

type Traffic = List<Step> where it.size <= 40

// Steps come between one site's reply and the next, so each site sees a different moment.
test "writes during an audit raise no alarm, and hide no damage elsewhere" (
  traffic: Traffic,
  damaged_site: u8,
  damaged_block: Block?,
  seed: u64,
) {
  var world = World(:raid6, seed), expected = List<Repair>()
  if damaged_block is some(block) {
    world.apply(:damage(damaged_site, block * block_size, 1))
    expected.push(Repair { block, site: Int(damaged_site) % 5, generation: 0 })
  }

  var steps = traffic.filter(step => match step {
    :damage(_, _, _) => false
    :write(block) | :lose_write(_, block) => damaged_block != block
    :pause(_) | :resume(_) => true
  })

  var auditor = Auditor(world.cluster.layout, seed)
  while auditor.request() is some(request) {
    var replies = List<List<u8>>()
    for site in 0..5 {
      if steps.pop() is some(step) { world.apply(step) }
      replies.push(world.cluster.ask(site, request))
    }

    auditor.receive(replies)
  }

  found = auditor.report()
  expect found.repairs == expected and found.inconsistent.is_empty() and found.unsteady.is_empty()
  expect found.mixed_generations.all(mixed => world.applied[0][mixed.block] != 0)
}
