# Notes

## Open questions about the spec
None. The owner has settled these:
- **An audit that skipped a block is never clean, and the rest don't agree.** `is_clean_in_range()`
  and `rest_agree_in_range()` answer for the range.
- **The shard is its first bytes, up to the layout's size.** What a disk holds after those is no part
  of it. A site that's cut short refuses just the requests for bytes that it lacks.
- **Keeping strangers out is the link's job,** as README.md warns. A site answers any request.
- **"Tiny" is the bound on traffic that README.md gives.** There's no cap.
- **A range's generation is the number of the write that its bytes come from,** or if they come from
  several, a 64-bit hash of which is where. For such a range, rule 2 fails with a chance of about 1
  in 2^64, which is accepted.
- **A healthy site can be blamed in the two ways that README.md gives,** which are accepted. A site
  may lose a write and apply a later one to part of the same sector. Or as many sites as there are
  parity shards may be damaged in one block, in a way that mimics damage at another site. Each absent
  site uses up one of those parities.
- **The time that it takes to keep a mixed block's generations is accepted,** as README.md gives it.
- **That the rest agree doesn't make a rebuild safe.** The present sites may lack the latest writes, or
  be too few to rebuild from. Checking those is up to the caller, and any advice on rebuilding says so.
- **Swapped shards can get a healthy site blamed in every block, or not show at all,** and a wrong
  repair passes its check. The equations can't tell, so the answers stay, and README.md warns of both.
- **The reviews' other cases are accepted.** A reused seed admits an old reply, a misread in an audit
  of one block is a repair, one finding can hide another, small chunks are signed more slowly, and
  writes during an audit make the sites read more.

## Rules that must always hold
The *remaining equations* are all the combinations of the parity equations in which no absent site
appears, other than 0 = 0. A present site that appears in none of them is *unchecked*. An audit
that's given a range of blocks *skips* all the others.

1. Present sites whose shards agree whenever they're read raise no alarm, whatever the absent ones
   hold, and whatever writes land during the audit.
2. Signatures from different write generations are never compared.
3. A site is blamed just when it's the only present site whose signature could be changed to satisfy
   every remaining equation. Any other disagreement is reported with no culprit.
4. Every range that disagreed has something listed within it, or is listed itself. So an audit that
   saw a disagreement is never clean. A range disagreed if every present site gave it the same
   generation and a remaining equation failed.
5. What wasn't checked is never passed off as clean. An audit that left a site out or skipped a block
   is never clean. Its report names every site that was absent or unchecked, and lists every range
   that was skipped. The rest agree just when no site is unchecked, no block or range is listed, and
   no block was skipped.
6. The bytes exchanged stay tiny, and the report counts them truthfully.
7. A block whose generation differs between present sites, as it does after a late or lost write,
   never gets a site blamed and is never called inconsistent.
8. No list of replies, at any moment, stops the caller's program.
9. No site is asked for a byte outside the audit's range.
10. While the sites' bytes and writes stay as they are, a block in the range gets the same finding as
    in an audit of the whole shard, short of the chance that a signature or a generation's hash
    misses a difference.
11. An audit that's given the whole shard as its range has the same messages and report as one that's
    given no range.
12. A program that imports the package can be released by `stet release`, whichever public calls it
    uses, with no edit to its copy of the package.
13. README.md's retry loop never drops a site for a round in which no site answered, and it always
    ends.

## Other rules
- Every present site has to answer. Only the caller leaves a site out, and it then stays absent.
- A drop after the audit has finished is refused for that reason, even if the site is already absent
  or doesn't exist. A choice with a site that doesn't exist is refused for the first such site, even
  if it would also leave no equation.
- If a range and the absent sites would both be refused, the reason given is the range's.
- An audit of empty shards can start without some sites, but it has finished, so none can be dropped.
- A list of replies that lacks an absent site's empty place is refused, like any that's too short.
- A block that was listed at mixed generations keeps the generation of a site that's dropped later.
- A simulated site gets the writes that wait for it once it's neither down nor paused.
- At most one site is named for a block, even if there are enough parities to locate two.
- A block that's at mixed generations isn't compared among the sites that are up to date, and isn't
  asked for again in the same audit, even if the site that's behind is then dropped.
- A range that was only ever at mixed generations didn't disagree, so it's never unsteady.
- A report that's taken early lists a range as unsteady once nothing inside it is unfinished.
- A code in which some data site is in no parity is refused.
- A round asks for at most 1,024 ranges.
- A round whose replies are refused still counts in the bytes and the rounds. Replies that come after
  the audit has finished aren't a round.
