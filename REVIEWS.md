# Reviews

## 2027-01-07, at fbe3963
One bug. I found no wrong report and no panic.

### Bug: a program that uses the auditor can't be released
- **Input.** Run `stet new app tool`, and remove its samples (src/rules.stet, src/main.tests and
  test/). In it, run `stet add DIR hospital/parityaudit`, and make README.md's first example its
  src/main.stet. Run `stet check --fix`, and then `stet release`.
- **Right answer.** A release in out/. SPEC.md asks for "a package that other programs import", and
  `stet release` is how such a program ships.
- **What it did.** After about 30 seconds, it built nothing:
  ```text
  deps/hospital.parityaudit/equations.stet:81: not proved: the step on laws/equations.stet:187 isn't proved. The search reached its limit at laws/equations.stet:187.
  release: FAILED: the claim at deps/hospital.parityaudit/equations.stet:81 isn't proved.
  ```

It fails the same way with `--thorough --fresh`, with `--no-tests`, under another scope's name, and for
a program that only makes an `Auditor` and takes its report. Yet `stet build` and `stet prove deps`
pass in that project, and so does the package's own `stet release`. A program that only answers as a
site can be released. It isn't new: c118b57 fails the same way, and caaabb5 fails on another claim.

### What else I tried
From a program that imports the package:
- 16,752 random audits, compared after every round with a separate model that hauls the bytes. They
  had odd and sparse codes, ranges, absent and dropped sites, sectors that aren't blocks, misreads,
  damage and lost writes between rounds, and missing, extra, swapped and overlong replies. Every
  request's spans, refusal, report and count of bytes matched.
- README.md's four examples, 200,000 requests with random damage, and a shard and a block of 2^56 bytes.
- Up to 2^20 blocks, all damaged or all at mixed generations (2 s, and linear), and codes of 256 sites.

### For the owner to decide
None of these is counted as a bug. Unless it says otherwise, each is for four data and two parity
sites in a Cauchy code, with 256 blocks of 4,096 bytes, where byte 500,000 is in block 122.
1. **Leaving out the only site that has a write makes the rest agree.** Sites 1 to 5 lose a write to
   block 122. Drop site 0 after round 8, when every round has seen mixed generations. Nothing is
   listed and `rest_agree()` is true, as it is if site 0 is absent from the start. Rebuilding site 0
   on that word loses the write.
2. **The check of a repair confirms a wrong repair.** Damage byte 500,000 by mask 1 at site 0, and by
   mask 245 at site 1. Healthy site 2 is blamed, which is accepted, and 4 of the 255 masks blame a
   healthy site. Once site 2 is rewritten to fit, `repair_took` is true and a whole audit is clean,
   with three data sites wrong.
3. **With the same seed and range, an old reply is accepted.** Audit block 122 with seed 1, damage
   site 2 there, and audit it again with seed 1, delivering site 2's earlier reply. The range is
   clean. With seed 2 the reply is refused. README.md asks for a new seed each time, but its
   `repair_took` leaves that to the caller.
4. **In an audit of one block, a single misread is a repair.** Site 2 misreads byte 500,000 in round 1
   only. An audit of blocks 122 to 123 calls it unsteady, and one of block 122 lists a repair.
5. **Other findings hide faults,** as README.md and NOTES.md say. With site 0 damaged in block 0, that
   misread isn't listed by a whole audit. If site 4 lost a write to block 122, lasting damage there at
   site 2 isn't listed until site 4 is left out. Neither report is clean.
6. **A site that's cut short answers for a range that it still has.** With 600,000 bytes at site 2,
   block 122 is clean in its range, which is true. But NOTES.md says, as settled, that such a site
   refuses and there's no report.
7. **`rest_agree()` doesn't say that an absent shard can be rebuilt.** With the rows `[1, 1, 0, 0]` and
   `[0, 0, 1, 1]`, and sites 0, 1 and 4 absent, it's true, and none of those three can be.

The other gaps that the owner has settled are as described: a stranger's request reads eight bytes of
a shard, a write to part of a stale sector gets a healthy site blamed, and traffic has no cap (four
times the shards' size, if every block of 16 bytes is damaged).

## 2027-01-07, second review, at 8ce304f
No new bug. **The bug above is still there:** `stet release` of README.md's first example fails on the
same claim.

### What I tried
The first review compared audits with a model, so I used the package as real sites would:
- 300 sets of shard files from a separate RAID 6 and Cauchy encoder. Each was audited in one process,
  and then twice at once with a process for each site. The sites ran different builds (AVX-512, AVX2,
  `--dev` and `--min`) and had different sectors. There were zeroed, shifted and misplaced runs of
  bytes, lost writes, and files longer than the shard. Every report listed the right blocks and sites.
- README.md's retry loop with a site that hangs, a file cut short, a file replaced during the audit,
  and every site failing for two rounds.
- Up to 1,000 writes landing in the middle of every round, which raised no alarm. Every earlier
  round's replies, delivered again in each of 137 rounds, which were all refused.
- 16 million patterns of write numbers, with no two generations of a span alike. About 150,000 seeds in
  three series, none of which drew a challenge twice. A separate test found 298 challenges irreducible.
- Catching each of `audit`'s failures by its type, an importer's own tests, the demo and the benchmark.
  Builds for ARM and Wasm compile, but I didn't run them.

### For the owner to decide
None of these is counted as a bug. The layout is as above unless it says otherwise.

8. **Two swapped shards can get a healthy site blamed in every block.** That two damaged sites can
   mimic a third is accepted, but in some codes this everyday mistake does so every time. Swap the
   files of sites 0 and 1, with each site still answering under its own number:
   - With `cauchy(3, 2)`, all 256 blocks are to be repaired at healthy data site 2.
   - With RAID 6, `[[1, 1, 1, 1], [1, 2, 4, 8]]`, all 256 are to be repaired at healthy site 5. Once
     they are, the audit is clean, and the shards are still swapped.
   - With RAID 5, the audit is clean. With `cauchy(4, 2)`, every block is inconsistent.

   RAID 6 also blames site 5 if the same bit flips at two data sites, or if its second row is given to
   `from_rows` in reverse. README.md could warn against acting on a repair list that has every block.
9. **Taking a report after every round is quadratic.** README.md says to call `report()` whenever you
   like. With one site wrong in all of 2^18 blocks of one byte, that takes an audit from 0.3 s to 3 s,
   and with 2^20 blocks from 1.3 s to 68 s. `Auditor.bytes_exchanged()` is enough to cap the traffic,
   but README.md doesn't mention it.
10. **The retry loop drops site 0 when the whole link fails.** Site 2 is damaged, and no site answers
    in rounds 3 and 4. Healthy site 0 is dropped, and block 122 is inconsistent instead of a repair.
11. **Small chunks are signed far below README.md's speed.** A reader that adds 64 KiB at a time got
    2.6 GB/s here, one that adds 4,096 bytes got 1.5, and one that adds 512 got 0.4.
12. **Healthy sites that are being written to read their shards many times.** With shards of 256 MiB,
    and 100 writes landing between the sites' reads in each round, the report is clean after 81,000
    bytes, and each site has read 8 times its shard. README.md's costs are for sites with no writes.
