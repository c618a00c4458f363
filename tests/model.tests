// Compares audits with a model that hauls every byte, and uses none of the package's arithmetic.

import parityaudit { Auditor, Blocks, ErasureCode, Layout, MixedBlock, Repair, Report, Unsteady }
import parityaudit/simulation { Cluster }

// Three data sites with one, two or three parities, a code with sites that look alike, and two in
// which an absent site can leave others unchecked.
table Code | rows: List<List<u8>> {
  raid5    | [[1, 1, 1]]
  raid6    | [[1, 1, 1], [1, 2, 4]]
  triple   | [[1, 1, 1], [1, 2, 4], [1, 4, 16]]
  lopsided | [[1, 1, 0], [3, 3, 1]]
  split    | [[1, 1, 0], [0, 0, 1]]
  local    | [[1, 2, 0], [2, 4, 1], [0, 0, 7]]
}

const block_count = 7
const block_size = 10
const shard_size = 64  // The last block is short.

type Block = Int where 0 <= it < block_count
type Offset = Int where 0 <= it < shard_size
type Step = damage(u8, Offset, u8) | write(Block) | pause(u8) | resume(u8) | lose_write(u8, Block)
type Steps = List<Step> where it.size <= 12

// The last write to each block, or 0 if there has been none.
type Writes = [u64; block_count]

// The cluster, and the model's own record of which writes each site has.
type World {
  code: Code,
  cluster: Cluster,
  paused: Set<Int> = Set(),
  absent: List<Size> = [],
  // Each has a weight for each site.
  equations: List<List<u8>>,
  // For each site, the writes that it has, and those that it will have once it catches up.
  applied: List<Writes>,
  due: List<Writes>,
}

fn World.new(code: Code, seed: u64) -> World {
  layout = Layout { code: ErasureCode.from_rows(code.rows), shard_size, block_size }
  unwritten = List.filled(layout.code.sites(), [u64(0); block_count])
  World {
    code,
    cluster: Cluster(layout, seed),
    equations: code.parity_equations(),
    applied: unwritten,
    due: unwritten,
  }
}

fn World.sites(self) -> Int { 3 + @code.rows.size }

fn World.present(self) -> List<Size> {
  List.filled_by(@sites(), site => Size(site)).filter(site => not @absent.has(site))
}

fn World.unchecked(self) -> List<Size> {
  @present().filter(site => @equations.all(weights => weights[site] == 0))
}

// Takes a site down, unless no equation would remain without it.
fn World.leave_out(edit self, site: Size) -> Bool {
  if @absent.has(site) { return true }
  all = if @absent.is_empty() { @code.combinations() } else { @equations }
  remaining = all.filter(weights => weights[site] == 0)
  if remaining.is_empty() { return false }

  @equations = remaining
  @absent = (@absent + [site]).sorted()
  @cluster.take_down(site)
  true
}

fn World.apply(edit self, step: Step) {
  match step {
    :damage(site, offset, mask) => @cluster.damage(Int(site) % @sites(), offset, mask)
    :write(block) => {
      @cluster.write(block)
      for edit writes in @due { writes[block] = @cluster.generation }
    }
    // Site 0 is never paused, so a write that one site has missed has reached another.
    :pause(pick) => {
      site = 1 + Int(pick) % (@sites() - 1)
      @cluster.pause(site)
      @paused.add(site)
    }
    :resume(pick) => {
      site = 1 + Int(pick) % (@sites() - 1)
      @cluster.resume(site)
      _ = @paused.swap_remove(site)
    }
    // The site loses this write, along with any that were waiting for it, and then carries on.
    :lose_write(pick, block) => {
      site = 1 + Int(pick) % (@sites() - 1)
      @apply(:pause(pick))
      @apply(:write(block))
      @cluster.lose_writes(site)
      @due[site] = @applied[site]
      @apply(:resume(pick))
    }
  }

  for site in 0..@sites() {
    if not @paused.has(site) { @applied[site] = @due[site] }
  }
}

fn product(a: u8, b: u8) -> u8 {
  if b == 0 { return 0 }
  doubled = (a <<% 1) ^ if a >= 0x80 { 0x1d } else { 0 }
  product(doubled, b / 2) ^ if b % 2 == 1 { a } else { 0 }
}

const products: List<u8> = List.filled_by(65536, at => product(u8(at / 256), u8(at % 256)))

fn times(a: u8, b: u8) -> u8 { products[Int(a) * 256 + b] }

fn Code.parity_equations(self) -> List<List<u8>> {
  List.filled_by(@rows.size, index => {
    @rows[index] + List.filled_by(@rows.size, parity => u8(parity == index))
  })
}

// Every combination of the parity equations but 0 = 0. Multiples of one another say the same, so it
// only has the one whose last factor is 1.
fn Code.combinations(self) -> List<List<u8>> {
  var all = List<List<u8>>()
  var of_earlier: List<List<u8>> = [List.filled(3 + @rows.size, u8(0))]
  for index, equation in @parity_equations() {
    for sum in of_earlier { all.push(with_multiple(sum, equation, 1)) }
    if index == @rows.size - 1 { break }
    of_earlier = of_earlier.flat_map(sum => {
      List.filled_by(256, factor => with_multiple(sum, equation, u8(factor)))
    })
  }

  all
}

fn with_multiple(sum: [u8], equation: [u8], factor: u8) -> List<u8> {
  List.filled_by(sum.size, site => sum[site] ^ times(equation[site], factor))
}

// A column has one byte from each site.
fn World.is_valid(self, column: [u8]) -> Bool {
  for weights in @equations {
    var sum: u8 = 0
    for site, byte in column { sum ^= times(byte, weights[site]) }
    if sum != 0 { return false }
  }

  true
}

fn World.can_be_mended_at(self, site: Int, column: [u8]) -> Bool {
  var mended = copy column
  for byte in 0..256 {
    mended[site] = u8(byte)
    if @is_valid(mended) { return true }
  }

  false
}

// A disagreement has the one site that could mend it, if there's just one.
type Reading = agrees | mixed | disagrees(Size?)

fn World.read(self, range: Blocks) -> Reading {
  present = @present()
  for block in range.first..range.end {
    if present.any(site => @applied[site][block] != @applied[present[0]][block]) { return :mixed }
  }

  var bad_columns = List<List<u8>>()
  for offset in range.first * block_size..min(range.end * block_size, shard_size) {
    column = List.filled_by(@sites(), site => @cluster.shard(site)[offset])
    if not @is_valid(column) { bad_columns.push(column) }
  }

  if bad_columns.is_empty() { return :agrees }
  suspects = present.filter(site => bad_columns.all(column => @can_be_mended_at(site, column)))
  :disagrees(if suspects.size == 1 { suspects[0] } else { none })
}

fn World.list_block(self, block: Size, edit report: Report) {
  match @read(Blocks { first: block, end: block + 1 }) {
    :agrees => {}
    :mixed => {
      generations = List.filled_by(@sites(), site => {
        if @absent.has(site) { none } else { some(@applied[site][block]) }
      })

      report.mixed_generations.push(MixedBlock { block, generations })
    }
    :disagrees(some(site)) =>
      report.repairs.push(Repair { block, site, generation: @applied[@present()[0]][block] })
    :disagrees(none) => report.inconsistent.push(block)
  }
}

fn World.expected_report(self, range: Blocks) -> Report {
  var report = Report { skipped: skipped_by(range), absent: @absent, unchecked: @unchecked() }
  for block in range.first..range.end { @list_block(block, edit report) }
  report
}

const whole_shard = Blocks { first: 0, end: block_count }

// A range's first and last blocks, in either order.
type Ends = (Block, Block)

// Each test runs with no range, and again with this one.
fn none_or_between(ends: Ends) -> Blocks? {
  each(none, some(Blocks { first: min(ends.0, ends.1), end: max(ends.0, ends.1) + 1 }))
}

// The runs of blocks that aren't in the range.
fn skipped_by(range: Blocks) -> List<Blocks> {
  var runs = List<Blocks>()
  for block in 0..block_count {
    if range.has(block) { continue }
    if edit runs.last() is some(run) and run.end == block {
      run.end += 1
    } else {
      runs.push(Blocks { first: block, end: block + 1 })
    }
  }

  runs
}

fn asks_only_for(range: Blocks, request: [u8]) -> Bool {
  request[9..].chunks(16).all(span => {
    range.first * block_size <= Int(span.load_le64(0))
      and Int(span.load_le64(8)) <= min(range.end * block_size, shard_size)
  })
}

type Picks = List<u8> where it.size <= 4

test "an audit finds what hauling the shards would" (
  code: Code,
  steps: Steps,
  picks: Picks,
  ends: Ends,
  seed: u64,
) {
  range = none_or_between(ends)
  audited = range else whole_shard
  var world = World(code, seed)
  for step in steps { world.apply(step) }

  var named = List<Size>()
  for pick in picks.first_items(each(0, 4)) {
    site = Int(pick) % world.sites()
    if world.leave_out(site) {
      named.push(site)
    } else {
      expect Auditor(world.cluster.layout, seed, named + [site], range) fails :no_equation_left
    }
  }

  var auditor = Auditor(world.cluster.layout, seed, named, range), carried = 0, rounds = 0
  while auditor.request() is some(request) {
    expect asks_only_for(audited, request)
    replies = world.cluster.ask_all(request)
    for site in world.present() { carried += request.size + replies[site].size }
    rounds += 1
    auditor.receive(replies)
  }

  found = auditor.report()
  expect found == Report { ..world.expected_report(audited), bytes_exchanged: carried, rounds }

  // Seven blocks are halved three times, and each reported block costs two ranges each time.
  reported = found.repairs.size + found.inconsistent.size + found.mixed_generations.size
  expect rounds <= 4
    and carried <= world.present().size * (13 * rounds + 32 * (1 + 2 * 3 * reported))
}

test "every range gets the whole audit's findings for its blocks" (
  code: Code,
  steps: Steps,
  seed: u64,
) {
  var world = World(code, seed)
  for step in steps { world.apply(step) }

  cluster = world.cluster
  whole = parityaudit.audit(cluster.layout, seed, request => cluster.ask_all(request))
  for end in 1..=block_count {
    for first in 0..end {
      range = Blocks { first, end }
      found =
        parityaudit.audit(cluster.layout, seed, request => cluster.ask_all(request), range: range)
      expect found.repairs == whole.repairs.filter(repair => range.has(repair.block))
      expect found.inconsistent == whole.inconsistent.filter(block => range.has(block))
      expect found.mixed_generations
        == whole.mixed_generations.filter(mixed => range.has(mixed.block))
      expect found.unsteady.is_empty() and (range != whole_shard or found == whole)
    }
  }
}

// The ranges that disagreed and have nothing inside them in the report, taken narrowest first.
fn unsteady_among(disagreed: [Unsteady], report: Report) -> List<Unsteady> {
  single_blocks = report.repairs.map(repair => repair.block)
    + report.inconsistent
    + report.mixed_generations.map(mixed => mixed.block)
  var listed = report.unfinished + single_blocks.map(first => Blocks { first, end: first + 1 })
  var unsteady = List<Unsteady>()
  for entry in disagreed.sorted_by(each => each.blocks.count()) {
    if listed.any(inner => entry.blocks.has(inner.first) and entry.blocks.has(inner.end - 1)) {
      continue
    }

    listed.push(entry.blocks)
    unsteady.push(entry)
  }

  unsteady.sorted_by(entry => entry.blocks.first)
}

// What happens before a round, the site that's dropped then, and the bytes that are misread in that
// round alone.
data Round { steps: List<Step>, dropped: u8?, misreads: List<(u8, Offset, u8)> }
  where steps.size <= 2 and misreads.size <= 2

test "after every round, the report has what hauling each range would have shown" (
  code: Code,
  rounds: [Round; 4],
  ends: Ends,
  seed: u64,
) {
  given = none_or_between(ends)
  audited = given else whole_shard
  var world = World(code, seed), auditor = Auditor(world.cluster.layout, seed, range: given)
  var expected = Report { unfinished: [audited] }
  var disagreed = List<Unsteady>()
  has_drops = each(false, true)
  for round in rounds {
    request = auditor.request() else break
    expect asks_only_for(audited, request)
    for step in round.steps { world.apply(step) }
    if has_drops and round.dropped is some(pick) {
      site = Int(pick) % world.sites()
      if world.leave_out(site) {
        auditor.drop_site(site)
      } else {
        expect auditor.drop_site(site) fails :no_equation_left
      }
    }

    var seen = copy world
    for (site, offset, mask) in round.misreads { seen.apply(:damage(site, offset, mask)) }
    auditor.receive(seen.cluster.ask_all(request))

    for range in replace(edit expected.unfinished, []) {
      reading = seen.read(range)
      if reading is :disagrees(site) { disagreed.push(Unsteady { blocks: range, site }) }
      if range.count() == 1 {
        seen.list_block(range.first, edit expected)
      } else if reading is not :agrees {
        middle = (range.first + range.end) / 2
        expected.unfinished.push(Blocks { first: range.first, end: middle })
        expected.unfinished.push(Blocks { first: middle, end: range.end })
      }
    }

    found = auditor.report()
    expect found.repairs == expected.repairs.sorted_by(repair => repair.block)
    expect found.inconsistent == expected.inconsistent.sorted()
    expect found.mixed_generations == expected.mixed_generations.sorted_by(mixed => mixed.block)
    expect found.unfinished == expected.unfinished
    expect found.skipped == skipped_by(audited)
    expect found.unsteady == unsteady_among(disagreed, expected)
    expect found.absent == world.absent and found.unchecked == world.unchecked()

    is_quiet = expected.is_clean() and disagreed.is_empty()
    is_whole = audited == whole_shard
    expect found.is_clean() == (is_whole and is_quiet and world.absent.is_empty())
    expect found.rest_agree() == (is_whole and is_quiet and world.unchecked().is_empty())
    expect found.is_clean_in_range() == (is_quiet and world.absent.is_empty())
    expect found.rest_agree_in_range() == (is_quiet and world.unchecked().is_empty())
  }
}

type Traffic = List<Step> where it.size <= 40

// Steps come between one site's reply and the next, so each site sees a different moment.
test "writes during an audit raise no alarm, and hide no damage elsewhere" (
  traffic: Traffic,
  damaged_site: u8,
  damaged_block: Block?,
  seed: u64,
) {
  // Without its third parity site, the triple code is RAID 6.
  var world = World(each(Code.raid6, Code.triple), seed), expected = List<Repair>()
  if world.code is :triple { expect world.leave_out(5) }
  if damaged_block is some(block) {
    world.apply(:damage(damaged_site % 5, block * block_size, 1))
    expected.push(Repair { block, site: Int(damaged_site) % 5, generation: 0 })
  }

  var steps = traffic.filter(step => match step {
    :damage(_, _, _) => false
    :write(block) | :lose_write(_, block) => damaged_block != block
    :pause(_) | :resume(_) => true
  })

  var auditor = Auditor(world.cluster.layout, seed, world.absent)
  while auditor.request() is some(request) {
    var replies = List<List<u8>>()
    for site in 0..world.sites() {
      if steps.pop() is some(step) { world.apply(step) }
      replies.push(world.cluster.ask(site, request))
    }

    auditor.receive(replies)
  }

  found = auditor.report()
  expect found.repairs == expected and found.inconsistent.is_empty() and found.unsteady.is_empty()
  expect found.mixed_generations.all(mixed => world.applied[0][mixed.block] != 0)
}
