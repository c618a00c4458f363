# Notes

## Open questions about the spec
- **Should a shard of another size be a finding?** A longer one is audited up to `shard_size` and can
  be called clean. A site with a shorter one refuses the request, so there's no report. Telling the
  auditor each shard's size would change the messages.
- **May anyone who can reach a site read its shard?** The signature of up to eight bytes is those
  bytes, and a site answers any request, however many spans it has. README.md leaves it to the link
  to keep strangers out. A least span size wouldn't do, since two overlapping spans give as much away.
- **How small is "tiny"?** It gives no number. Here the traffic grows with the number of blocks that
  are reported and with the logarithm of the shard's size. There's no cap, since one would leave
  some disagreements wider than a block. If every block is reported, that's 64 bytes a block for each
  site: 1/64 of the shard with blocks of 4 KiB, and more than the shard with blocks of 64 bytes or less.
- **What is a write generation?** Here writes are numbered in a log that every site follows. A
  range's generation is the number of the write that its bytes come from, or if they come from
  several, a 64-bit hash of which is where. So for such a range, rule 2 fails with a chance of about
  1 in 2^64. Sending every write's number would make it certain, but wouldn't be tiny.
- **What if a site loses a write, and applies a later one to part of the same sector?** Its record
  then hides the loss, and a healthy site may be blamed. README.md tells sites to keep sectors small
  enough, or to hold such a write back, since the auditor can't check that.
- **Can the equations single out an innocent site?** Yes, if at least as many sites as there are
  parity shards are damaged in one block, in a way that mimics damage at another site. Comparing
  the full shards would be fooled too. The audit follows the equations.

## Rules that must always hold
1. Shards that agree whenever they're read raise no alarm, whatever writes land during the audit.
2. Signatures from different write generations are never compared.
3. A site is blamed only when the equations single it out. Any other disagreement is reported with
   no culprit.
4. Every range that disagreed has something listed within it, or is listed itself. So an audit that
   saw a disagreement is never clean. A range disagreed if every site gave it the same generation
   and an equation failed.
5. What wasn't checked is never passed off as clean.
6. The bytes exchanged stay tiny, and the report counts them truthfully.
7. A block whose generation differs between sites, as it does after a late or lost write, never gets
   a site blamed and is never called inconsistent.
8. No list of replies, at any moment, stops the caller's program.

## Other rules
- Every site has to answer. There's no audit of the remaining sites while one is down.
- At most one site is named for a block, even if there are enough parities to locate two.
- A block that's at mixed generations isn't compared among the sites that are up to date, and isn't
  asked for again in the same audit.
- A range that was only ever at mixed generations didn't disagree, so it's never unsteady.
- A report that's taken early lists a range as unsteady once nothing inside it is unfinished.
- A code in which some data site is in no parity is refused.
- A round asks for at most 1,024 ranges.
- A round whose replies are refused still counts in the bytes and the rounds. Replies that come after
  the audit has finished aren't a round.
