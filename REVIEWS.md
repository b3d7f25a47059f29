# Reviews

## 2027-01-08
Read the code and the claims against SPEC.md, and tried the built server with false and impossible entries, odd requests, repeats, strangers holding every connection, shutdowns during a merge, a memory limit, the largest changes and a data folder from the first build. `stet test --for 5m` found nothing more.

These were found and fixed. The commits have the details.
1. `CATALOG … packets=20000 counter=0 start=5 end=5 wraps=5` was accepted, and packet 0 was then counted as 16,384. Other entries that could never be completed were accepted too.
2. During a merge, `PLAN` spent its budget on packets that had arrived, and `HOLES` and `FETCH` took them for missing.
3. `PLAN` got no reply once the catalog took a third of the memory limit.
4. One playback that interleaved 200 long observations wrote 12 GB, in 56 s.
5. A dispute about an erased observation wasn't logged unless it was its playback's first.

These were seen too, and are among the open questions in NOTES.md.
- After `RETRY`, a repeat of the bad version made the observation erasable, and the good one was then a duplicate.
- `TRUST` settled a dispute that arrived after the team's `HOLES`.
- With `size=100` for ten packets of 1,000 bytes, `PLAN budget=1010` asked for all ten, again and again.
- An entry for half of a recording became erasable, as did one that left out a whole wrap, and a false one that the first build had counted.
- Under a wrong wrap time, `FETCH` gave packets from the next wrap.
