# parityaudit

This Stet package checks that data which is spread over several distant places is still intact,
without moving it. If it isn't, the package says which part is bad and, where it can, at which place.
A hospital network's recovery site could use it to confirm that 1.6 GB of stored data is sound by
exchanging 270 bytes.

It's for data that's stored like this:
- The data is cut into pieces of equal size, called **shards**. Each is kept at its own **site**, such
  as a server in another building.
- Some more sites each keep a **parity** shard, which is worked out from the data shards as in RAID,
  so that a lost shard can be rebuilt. The **code** says how. It gives one equation for each parity,
  which the sites' bytes should satisfy at every offset.
- Writes are numbered, and may reach one site later than another. The **generation** of some bytes
  says which writes they come from. Bytes at different generations can fail the equations without
  being damaged, so they aren't compared.

In an **audit,** your program is the **auditor.** It asks each site for the generation of its shard and
for its **signature,** an 8-byte checksum that obeys the same equations as the bytes do. Each such
exchange is a **round.** If the generations differ or an equation fails, the auditor asks about each
half, and so on until it's down to one **block,** which is 4,096 bytes unless you choose another size.
You get a report of the blocks to repair, and of the bytes that were exchanged.

[What's proved, and what's only tested](#whats-proved-and-whats-only-tested) says what you can rely on.

## Run your first audit
Make a new project, and add the package to it. In place of `../parityaudit`, give the path from the new
project to this folder.

```sh
stet new app tool empty
cd app
stet add ../parityaudit hospital/parityaudit
```

Replace src/main.stet with this program. Its `Cluster` simulates the sites in memory, so you need no
network and no data of your own.

```stet
import hospital/parityaudit { ErasureCode, Layout }
import hospital/parityaudit/simulation { Cluster }

fn main() {
  // Four data sites and two parity sites, each with 1 MiB of made-up bytes. A Cauchy code is a good
  // choice for new shards.
  layout = Layout { code: ErasureCode.cauchy(4, 2), shard_size: 1 << 20, block_size: 4096 }
  var cluster = Cluster(layout, seed: 1)
  cluster.damage(site: 2, offset: 500_000)

  seed = Random.bytes(8).load_le64(0)  // Use a new one for each audit.
  report = parityaudit.audit(layout, seed, request => cluster.ask_all(request))
  for repair in report.repairs {
    Console.print("repair block {repair.block} at site {repair.site}")
  }

  Console.print("clean: {report.is_clean()}, bytes exchanged: {report.bytes_exchanged}")
}
```

Then run it:

```sh
stet run
```
```text
repair block 122 at site 2
clean: false, bytes exchanged: 3966
```

The program flipped one bit at site 2, in byte 500,000. The audit traced that to its block and its
site, and exchanged 3,966 bytes to check 6 MiB. The seed chooses how the signatures are worked out, so
a new one keeps the same damage from hiding twice. To audit your own shards, see
[Real sites](#real-sites).

The demo tells a longer story. In this folder, run `stet build demo/main.stet -o tmp/demo && tmp/demo`.

## The report
Ask `is_clean()`, since an empty repair list doesn't mean that all is well. You can leave a site out
of an audit, and it's then *absent,* while the others are *present.* Such a report is never clean, so
ask `rest_agree()`. That's true just when no site is unchecked, and no block or range is listed or
skipped. Both speak for the whole shard, so if you audited just part of it, ask `is_clean_in_range()`
or `rest_agree_in_range()`.

| Field | What's in it |
|-|-|
| `repairs` | A block, the site that the equations single out, and the block's generation |
| `inconsistent` | Blocks that disagree, with no site named as the culprit |
| `mixed_generations` | Blocks that weren't compared, since a write hadn't reached every present site, each with the `generations` that the sites gave for it. An absent site's is none |
| `unsteady` | Ranges that disagreed and have nothing else listed within them, each with the site that the equations singled out in that read, if any |
| `unfinished` | Ranges that are left, if you stopped early |
| `skipped` | The blocks before and after the range that you gave, if there are any |
| `absent` | The sites that you left out |
| `unchecked` | Present sites whose damage nothing could show, since no equation that [remains](#leaving-a-site-out) has them in it |
| `bytes_exchanged`, `rounds` | Each request once for each present site, and all the replies, without your transport's framing |

A report covers each shard's first `shard_size` bytes. What a disk holds after those is no part of
the shard, and a site that has fewer refuses any request for the bytes that it lacks.

**If a range is unsteady,** every present site gave it the same generation and an equation failed,
but narrower reads then found nothing. A dying disk does that, and so does damage that's repaired or
overwritten during the audit, or that a drop has put out of sight. The report doesn't guess which. It
isn't a repair, so don't rewrite anything on its word. Audit again with a new seed. Unless you know of
a repair or a write that explains it, also check the named site's disk, or every site's if none is
named, and replace a disk that keeps turning up.

A misread can go unlisted when something else is listed in the same range, and a block at mixed
generations can hide damage. So audit again once you've dealt with what's listed. A misread of a single
block can't be told from damage, so in an audit of just one block, one misread is listed as a repair.

One parity site can find a bad block but can't name the site at fault. Two or more can. With m
parities in a Cauchy code, fewer than m damaged sites in one block aren't mistaken for another site,
but m can be.

**If nearly every block is listed, check which shard each site has, and the code's rows, before you
rewrite anything.** The equations can't tell a mix-up from damage. With the RAID 6 rows
`[[1, 1, 1, 1], [1, 2, 4, 8]]`, swapping the shards of sites 0 and 1 gets healthy site 5 blamed in
every block. After those repairs the audit is clean, and the shards are still swapped. Some codes,
such as RAID 5, don't show a swap at all.

## Auditing a range of blocks
Give `audit` or `Auditor` a `range`, and no site is asked for a byte outside it. This checks one block
again after its repair:

```stet
import hospital/parityaudit { Blocks, Repair }
import hospital/parityaudit/simulation { Cluster }

fn block_agrees_again(cluster: Cluster, repair: Repair, seed: u64) -> Bool {
  range = Blocks { first: repair.block, end: repair.block + 1 }
  report =
    parityaudit.audit(cluster.layout, seed, request => cluster.ask_all(request), range: range)
  report.is_clean_in_range()
}
```

**A clean check after a repair shows that the equations hold again.** It doesn't show that the right
site was rewritten, since rewriting a site that was wrongly blamed makes them hold too.

A range has the blocks from `first` up to, but not including, `end`, and at least one of them. Blocks
keep the numbers that they have in the whole shard, so you can pass an unsteady entry's `blocks`, or a
range from `unfinished` or `skipped`. `PastLastBlock` refuses a range that goes past the last block,
before anything is sent.

The first round asks for the range in one piece, and the rest is as in any audit. **A report that
skipped a block is never clean, and its `rest_agree()` is false,** since nothing is known of that
block. `is_clean_in_range()` and `rest_agree_in_range()` ask the same of just the range.

## Real sites
The package does no input or output, so you carry the messages. Number the sites from 0, data sites
first, and describe existing shards by `ErasureCode.from_rows`, which takes any parity matrix over
GF(256) with the polynomial 0x11d. Each site replies like this:

```stet
import hospital/parityaudit/responder

// last_writes has the number of the last write to each sector of 4096 bytes.
fn reply_to(request: [u8], site: Size, shard: [u8], last_writes: [u64]) -> List<u8> {
  responder.answer(request, site, shard.size, (span, edit signer) => {
    signer.add(shard[span.start..span.end])  // Or in chunks, as they come off a disk.
    responder.generation_of(span, last_writes, sector_size: 4096)
  })
}
```

A range's generation says which writes its bytes come from. It's the write's number if there's just
one, and otherwise a 64-bit hash. Every site has to work it out with `generation_of`, and has to learn
of every write, in order, even one that leaves its own bytes alone. It has to read a span's bytes and
its generation at the same instant.

**Make a sector the least that a write can cover.** It needn't be the audit's `block_size`. If a write
can cover just part of a sector, a site mustn't apply it unless it has that sector's previous write.
Otherwise its stale bytes can't be told from damage, and a healthy site can be blamed.

**If a site loses a write,** you get the block in `mixed_generations`, with no site blamed and nothing
called inconsistent. It's there in every audit until those bytes are written again, so a block that
stays in that list needs its write sent again. Its `generations` show which sites differ, so that you
know which to send it to, or to leave out. A hash doesn't say which is newer. To try it on a
`Cluster`, `pause` a site, `write` a block, and then call `lose_writes` and `resume`.

`audit` fails if your link does, or if a reply is missing, garbled, late or from the wrong site.
`BadReply` names the first such site, or gives the number of sites if there's a reply too many. To
retry a round or to cap the traffic, use an `Auditor`: send `request()` to every present site, pass
the replies to `receive` in order of site, and call `report()` when you stop. Once the audit has
finished, `receive` refuses any replies with a `BadReply` for site 0, and doesn't count them.

**To cap the traffic, use the auditor's running count,** which costs nothing to read. Put
`if auditor.bytes_exchanged() >= cap { break }` before you send each round, and the report then lists
what's `unfinished`. The last round can go past the cap, and one that's accepted costs each present
site at most 32,781 bytes. You can take a report at any point, but **taking one costs more as more is
listed,** since it copies and sorts the lists. So don't take one after every round to watch the bytes.

**Only let the auditor reach a site, over a private link.** Signatures hide nothing: whoever can send
requests can read the shard, eight bytes at a time, or keep its disk busy.

## Leaving a site out
If a site is down or behind, name it as in `audit(layout, seed, ask_all, absent: [1])` or
`Auditor(layout, seed, absent: [1])`, or call `auditor.drop_site(1)` at any time before the audit has
finished. What was found stays, and so does the request. Send an absent site nothing, and leave its
place in the list of replies empty. Anything else there is a `BadReply` from that site.

The others are judged by the *remaining equations,* which are the combinations of the parity
equations that no absent site appears in. `CantLeaveOut` refuses a site that doesn't exist, a choice
after which no equation remains, and a drop after the audit has finished. A refusal changes nothing.

This loop retries a refused round once, and drops the site if it's refused for that site again. If no
site answers, `BadReply` still names the first, but the fault may be the link's. So such a round
counts against no site and forgives no earlier miss. It's sent again, and after three in a row the
loop stops. Whenever it stops early, the report lists what's `unfinished`.

```stet
import hospital/parityaudit { Auditor, BadReply, Layout, Report }

// ask returns a site's reply, or an empty one if the site can't be reached.
fn audit_with_retries(layout: Layout, seed: u64, ask: fn(Size, [u8]) -> List<u8>) -> Report {
  var auditor = Auditor(layout, seed), retried = Set<Size>(), silent_rounds = 0
  while auditor.request() is some(request) {
    replies = List.filled_by(layout.code.sites(), site => {
      if auditor.is_absent(site) { [] } else { ask(site, request) }
    })

    is_silent = replies.all(reply => reply.is_empty())
    silent_rounds = if is_silent { silent_rounds + 1 } else { 0 }
    auditor.receive(replies) catch BadReply { site } {
      if silent_rounds == 3 { break }
      if is_silent { continue }

      // If no equation would remain, stop.
      if retried.has(site) {
        auditor.drop_site(site) catch _ { break }
      }

      retried.add(site)
      continue
    }

    retried.clear()
  }

  auditor.report()
}
```

To try it on a `Cluster`, `take_down` a site. Its reply is empty and writes wait for it, until you
call `bring_back`.

**Each absent site uses up a parity, so a culprit is harder to name, and easier to mistake.** A Cauchy
code with m parities and a absent sites is as strong as one with m - a parities. With two parities
and one site absent, damage is found but nobody is named. With three and one absent, two sites that
are damaged in one block can be mistaken for a third. In other codes, one absent site can leave
others `unchecked`, though they're still asked, and their generations still count.

**Ask `rest_agree()` before you rebuild a shard from the others, but don't rebuild on its word
alone.** It says that the present sites agree with each other. They may still lack the latest writes,
or be too few to rebuild from, and checking both is up to you. An audit can't know what an absent
site holds. If that site is the only one with a write, the rest agree, and rebuilding its shard
destroys the only copy.

## What it costs
A present site exchanges 13 bytes a round and 32 bytes a range. These are for six shards of 256 MiB in
blocks of 4 KiB (1.6 GB in all), with the sites taking turns on one core with AVX-512. To repeat
them, run `stet build bench/main.stet -o tmp/bench && tmp/bench`.

| Damaged blocks | Bytes exchanged | Rounds | Time |
|-|-:|-:|-:|
| none | 270 | 1 | 0.4 s |
| 1 | 7,662 | 17 | 1.1 s |
| 100 | 395,502 | 17 | 3.4 s |
| all 65,536 at one site | 25,176,318 | 137 | 7.5 s |

With the damaged site absent, that last audit takes 225 bytes and 1 round. With another site absent,
it takes 20,980,265 bytes and 137 rounds. An audit of just one block takes 270 bytes, 1 round and
under 0.1 ms.

**The table is for sites that aren't being written to.** A site reads a range again each time it's
halved, and a range is halved whenever a write has reached only some of the sites. With 100 writes in
each round, each site read its 256 MiB shard 8 times.

**The signing speed is for large chunks.** With those, a site signs at 4 to 6 GB/s on the table's
machine, or about 3 with AVX2. Another machine signed at 11 GB/s with chunks of 64 KiB, but at 2.9
with 4,096 bytes and 0.5 with 512. So give `signer.add` as much at a time as you can.

Keeping a mixed block's generations takes the auditor 16 bytes a site, and about 0.2 microseconds.

## The signature
It's the remainder of the bytes, read as a polynomial over GF(256), on division by an irreducible
polynomial of degree 8 that the seed chooses. A change within eight bytes always alters it. The
chance that it misses any other change in a range of n bytes is at most about n / 2^64. Those two
facts come from the algebra, and aren't machine-checked. It finds accidents, and is no defense
against a site that lies.

## What's proved, and what's only tested
These are the main promises, and each is proved:

1. **Shards that agree raise no alarm.** If the sites have the same writes and their bytes satisfy the
   equations, the audit lists nothing.
2. **A late or lost write gets nobody blamed,** as long as it leaves the block's generations
   different. Signatures from different generations are never compared.
3. **A site is blamed only when the equations single it out.** If just one site is damaged in a block,
   no other is blamed for it. If several are, a healthy site can be.
4. **Nothing doubtful is called clean.** A report is never clean if the audit saw a disagreement, left
   a site out, skipped a block or stopped early.
5. **The traffic is tiny, and is counted truthfully.** If d of the n audited blocks disagree or are at
   mixed generations, an audit exchanges at most 45 + 90 × d × ⌈log2 n⌉ bytes for each site in the
   code.
6. **No reply can crash your program or keep an audit going.** It would take 2^63 bytes of traffic, or
   2^48 ranges that disagree, to make `receive` panic. The rounds of `audit` end if your link's
   calls do.

**That damage is found is only tested.** A signature is very likely to change when its bytes do, but it
isn't certain to.

### Where the proofs stop
What these promises say about signatures, generations and reports holds whatever the sites reply. What
they say about the sites' bytes and writes, including the bound on traffic, is proved for simulated
sites that hold any bytes at any generations. That proof assumes that nothing changes at the sites
during the audit, that its blocks are their sectors, and that just the sites that are down are absent.
At a real site, it's up to your reader to give the right bytes and generation.

The proofs are about calls that return, so they only rule out a panic where they say so. They don't
say that damage changes a signature, that a lost write changes a wider range's generation, or that a
garbled reply fails its seal, since each is only very likely. They take the field's multiplication as
the code defines it.

### Only tested
- Damage is found, and a lost write's block does get listed. The tests compare whole audits with a
  model that hauls every byte.
- An audit of a range lists all that an audit of the whole shard does in those blocks, and no more. A
  signature that missed the damage in one of them would make them differ.
- The whole shard as the range gives the same messages and report as no range.
- A lost write gets nobody blamed when the audit's blocks aren't the sites' sectors.
- Writes that land during an audit raise no alarm, and make no range unsteady.
- The report is right about the bytes when they're misread, damaged or overwritten between rounds, or
  when a site is dropped partway. It's compared with the model after every round.
- The test for an irreducible polynomial is right, drawing one ends, and different seeds draw different
  ones.
- The field and the Cauchy codes are the usual ones, and tell apart as many damaged sites as this page
  says.
- A reply that's garbled, from another site or to another request is refused. A late reply to an
  identical request is accepted, so never reuse a seed, even to check the same block again.
- An audit takes few rounds.
- The simulation writes, pauses, loses writes and holds them for a site that's down as this page says.
- The loop above that retries a round ends, and drops nobody for a round that no site answered.
- The check after a repair works as shown.
- A program that imports the package can be released. The scripts in test/ run and release the examples
  above, and slow/release_each_call.sh tries every public call.

### Checked as it runs
Each reply has a seal, a CRC-32C that ties it to its site and request, and the auditor checks it. A
site checks that it signed exactly as many bytes as it was asked for, with this audit's polynomial.

### The rest of what's proved
**These hold of any report,** from `audit` or from an `Auditor` at any point, for any code and whatever
the sites reply. The claims are in parityaudit.stet and search.stet.
- Each range is judged by the signatures and generations that the present sites sent for that range,
  and by all of the remaining equations, as they stood in that round.
- A block only gets a finding once the audit has asked for it alone. Then:
  - If its generations differ, it's in `mixed_generations`, with the one that each present site gave.
  - If they match and a remaining equation fails, it's in `repairs` when there's just one present site
    whose signature could be changed to satisfy them all, and otherwise it's in `inconsistent`.
- Leaving `unsteady` aside, each block that you asked to audit is either listed once, or in a range
  whose generations matched and whose signatures satisfied every remaining equation.
- Every range that disagreed has something listed within it, or is listed itself. A range is only
  `unsteady` if it disagreed and nothing else is listed within it. It has the site that the equations
  singled out in that read, or none if they singled out none.
- `skipped` has just the blocks outside your range, and they're in no other list.
- `absent` has just the sites that you named or dropped, and `unchecked` has just the present sites
  that are in no remaining equation. A site that was once unchecked stays in one list or the other.
- `is_clean()` is true just when every list is empty, and `rest_agree()` just when all but `absent`
  are. Their `_in_range` forms are the same, but ignore `skipped`.
- The lists are in order, and `audit` leaves nothing `unfinished`.

**These hold of the auditor's messages and refusals.** The claims are in parityaudit.stet.
- No request asks for a byte outside your range, and the first asks for it in one piece. A range is
  refused just when it goes past the last block, and then nothing is sent.
- Every request has the polynomial that your seed draws.
- A round is accepted just when there's one reply for each site, which is empty if the site is absent,
  and otherwise has the right size and seal. A refused one changes nothing but the counts of traffic,
  and `BadReply` gives a place in the list where a reply was bad, missing or extra. After the last
  round, any replies are refused, naming site 0, and nothing changes at all.
- `bytes_exchanged` counts each round's request once for each present site, and all of its replies.
  An accepted round costs a present site 13 bytes, and 32 for each range.
- Leaving sites out is refused just when one doesn't exist, no equation would remain, or it's a drop
  after the audit has finished. A refused drop changes nothing, and any other only changes who's
  absent and which equations remain.

**These hold of a site.** The claims are in responder.stet and signer.stet.
- `Signer.add`, vector code included, gives the plain long division's signature of all that was
  added, however it was cut into chunks.
- For each span, a reply has that signature of the bytes that your reader added, and the generation
  that it returned.

**These hold from the simulated sites' bytes to the report,** for an audit of any range, with the
assumptions under "Where the proofs stop". The claims are in proved.stet.
- Present sites that agree in the range, at the same generations, get nothing listed, whatever the
  absent ones and the skipped blocks hold. With nobody absent, the range is clean, and so is the report
  if no block was skipped.
- The shards that `parity_of` writes are ones that agree, and so are any of them that are present.
- A block is only listed for repair, or as inconsistent, if every present site has it at one
  generation and its bytes really fail a remaining equation. A range is only unsteady if some of its
  bytes really disagree.
- A block that's listed at mixed generations really is, and comes with the sites' true ones.
- A block that's neither listed nor skipped is in a range where the signatures of the bytes satisfy
  every remaining equation.
- If two audits of unchanged sites have the same seed, and both find something in a block, it's the
  same finding, whatever their ranges.

**This holds of the verdict on any one range, without those assumptions.** If the present sites signed
bytes from a set of shards that agrees, the range doesn't disagree. If all but one of them did, no
other site is blamed.
