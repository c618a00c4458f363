# Notes

## Open questions about the spec
None.

## Rules that must always hold
The *remaining equations* are all the combinations of the parity equations in which no absent site
appears, other than 0 = 0. A present site that appears in none of them is *unchecked*. An audit
that's given a range of blocks *skips* all the others. The owner has accepted each exception below.

1. Present sites whose shards agree whenever they're read raise no alarm, whatever the absent ones
   hold, and whatever writes land during the audit.
2. Signatures from different write generations are never compared. So a block whose generation
   differs between present sites, as it does after a late or lost write, never gets a site blamed and
   is never called inconsistent.
   - A range whose bytes come from several writes has a 64-bit hash as its generation, so there the
     rule fails with a chance of about 1 in 2^64.
   - A site that loses a write, and applies a later one to part of the same sector, gives the later
     generation. A healthy site can then be blamed.
3. A site is blamed just when it's the only present site whose signature could be changed to satisfy
   every remaining equation. Any other disagreement is reported with no culprit.
   - That site can be healthy, if as many sites as there are parities are damaged in one block. Each
     absent site uses up one of those parities.
   - Swapped shards can get a healthy site blamed in every block, or not show at all, and a wrong
     repair passes its check.
   - A misread of a single block is a repair, so it's one in an audit of just that block.
4. Nothing that disagreed or wasn't checked is passed off as clean. A range disagreed if every
   present site gave it the same generation and a remaining equation failed. Every such range has
   something listed within it, or is listed itself. The report names every site that was absent or
   unchecked, and lists every range that was skipped. The rest agree just when no site is unchecked,
   no block or range is listed, and no block was skipped. A report is only clean if no site was left
   out either.
   - One finding can hide another in the same range.
   - If a seed is used again, an old reply to the same request is accepted.
   - That the rest agree doesn't make a rebuild safe, and any advice on rebuilding has to say so. The
     present sites may lack the latest writes, or be too few to rebuild from.
5. The bytes exchanged stay tiny, and the report counts them truthfully. "Tiny" is the bound that
   README.md gives, which grows with the damage. There's no cap.
6. No list of replies, at any moment, stops the caller's program.
7. No site is asked for a byte outside the audit's range.
8. A range changes nothing but which blocks are audited. While the sites' bytes and writes stay as
   they are, a block in the range gets the same finding as in an audit of the whole shard. The whole
   shard as the range gives the same messages and report as no range.
   - The findings can differ if a signature or a generation's hash misses a difference.
9. A program that imports the package can be released by `stet release`, whichever public calls it
   uses, with no edit to its copy of the package.
10. README.md's retry loop never drops a site for a round in which no site answered, and it always
    ends.

## Other rules
- Only the caller leaves a site out, and it then stays absent.
- A drop after the audit has finished is refused for that reason, even if the site is already absent
  or doesn't exist. A choice with a site that doesn't exist is refused for the first such site, even
  if it would also leave no equation.
- If a range and the absent sites would both be refused, the reason given is the range's.
- An audit of empty shards can start without some sites, but it has finished, so none can be dropped.
- A block that was listed at mixed generations keeps the generation of a site that's dropped later.
- A simulated site gets the writes that wait for it once it's neither down nor paused.
- At most one site is named for a block, even if there are enough parities to locate two.
- A block that's at mixed generations isn't compared among the sites that are up to date, and isn't
  asked for again in the same audit, even if the site that's behind is then dropped.
- A report that's taken early lists a range as unsteady once nothing inside it is unfinished.
- A code in which some data site is in no parity is refused.
- A round asks for at most 1,024 ranges.
