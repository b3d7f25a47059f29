# Reviews

## 2027-01-08
Read the code and the claims against SPEC.md, and tried the built server with false and impossible entries, odd requests, repeats, strangers holding every connection, shutdowns during a merge, a memory limit, the largest changes and a data folder from the first build. `stet test --for 5m` found nothing more.

These were found and fixed. The commits have the details.
1. `CATALOG … packets=20000 counter=0 start=5 end=5 wraps=5` was accepted, and packet 0 was then counted as 16,384. Other entries that could never be completed were accepted too.
2. During a merge, `PLAN` spent its budget on packets that had arrived, and `HOLES` and `FETCH` took them for missing.
3. `PLAN` got no reply once the catalog took a third of the memory limit.
4. One playback that interleaved 200 long observations wrote 12 GB, in 56 s.
5. A dispute about an erased observation wasn't logged unless it was its playback's first.

These were seen too, and are among the open questions in NOTES.md.
- After `RETRY`, a repeat of the bad version made the observation erasable, and the good one was then a duplicate.
- `TRUST` settled a dispute that arrived after the team's `HOLES`.
- With `size=100` for ten packets of 1,000 bytes, `PLAN budget=1010` asked for all ten, again and again.
- An entry for half of a recording became erasable, as did one that left out a whole wrap, and a false one that the first build had counted.
- Under a wrong wrap time, `FETCH` gave packets from the next wrap.

## 2027-01-08, after booking and limits
Tried the built server with:
- 35,000 random `PLAN`s, among bookings, withdrawals and restarts, against a separate model of the cheapest list
- odd numbers and names, lines cut short, strangers, 60 clients booking at once, and kills while stations and the team were writing
- 100,000 entries, 100,000 ranges, a million holes, a memory limit, the simulator's options and a data folder from before limits
- writes that fail, and data files that were cut short, altered, removed, replaced in use or reached through a link

No list or booking was wrong. Both bugs need a damaged file. They've since been fixed, and so has the first gap below, for damage that the server has met. To set them up, catalog `b` as in the ticket, and deliver 60,000 packets of 1,024 bytes from instrument 1, packet n with counter n mod 16,384 and time 10+n. Stop the server, flip one bit in the middle of the first `.table` file in the data folder's store/, and start it again.

1. **A merge that meets a damaged packet stops all planning, and then the server can't stay up.**
   - Input: `CATALOG a priority=1 instrument=1 packets=60000 size=1024 counter=0 start=10 end=60009 wraps=16394,32778,49162`, then `PLAN budget=100 overhead=0`, then a restart.
   - Right answer: `ERR down` to both, as README.md and NOTES.md say for a failed disk. After the restart, the server should serve what it can, as it did before the `CATALOG`, or else refuse with exit code 4, which src/main.stet gives for damaged data.
   - What it did: the `CATALOG`, and each `PLAN`, `BOOK` and `HOLES a` after it, panicked with `damaged_row` and closed the connection with no reply. At each of three restarts it said that it was listening, panicked within 0.01 s and exited with 101. So no station can deliver, and the team can't `WITHDRAW a`.
2. **A playback that repeats a damaged packet gets no reply.**
   - Input: catalog `a` before the damage. Afterward, send packets 7,168 to 8,167 again (the first page that `FETCH` couldn't read), and one new packet of `b` in the same playback.
   - Right answer: `ERR down`, as `FETCH` and `VERSIONS` give. README.md only allows no reply when a request runs out of memory.
   - What it did: it panicked with `damaged_row` and closed the connection, each of three times. `b`'s packet was only counted when it was sent alone.

For the owner to decide, worst first. Each was seen, and is either deliberate or a limit of the store.
- **An observation whose saved copy is damaged is still erasable.** In bug 2, after `FETCH a` had got `ERR down`, `ERASABLE` listed `a` and `ERASED a` got `OK`. Until a packet was read, not even the log showed the damage.
- **A limit can starve the other observations** (the open question in NOTES.md). With 2% loss in 50,000 packets of 1,024 bytes, `PLAN budget=30000000 overhead=2000` asked for 1,069 of them, and all 20,000 of a less important observation. With `ranges=100` it asked for 29,100, and none of the other's.
- **A limit can give an important observation's room away.** `a` lacked packet 0 and all from 10 on, and 10 to 19 were booked. `PLAN budget=50000 overhead=10 ranges=1` gave `a 0 1 / b 0 498`, though `b` is less important.
- **Correcting an entry frees ranges that have been sent up.** After `BOOK mon` gave `a 0 10`, a `WITHDRAW` and a `CATALOG` with a larger `size` let `BOOK tue` give `a 0 10` too, and `mon` showed `cost=0`.
- **Correcting an entry forgets that it was erased.** Its settled dispute came back, and after `RETRY`, `PLAN` asked for a packet that the recorder had freed.
- **A booking's cost can be known to be too low.** After a packet of 1,000 bytes held an entry with `size=100`, its open contacts still showed their old costs, with no warning. After `TRUST`, `PLAN` used 100 again.
- **A `TRUST` that's sent again settles a version that nobody has seen.** A third version arrived between two copies of the same `TRUST a packet=0 version=…`, and the second made `a` erasable.
- **A rival that's larger than `size` can't be seen.** `VERSIONS` didn't list it, `HOLES` said only `misfit`, and a plain `TRUST` made the observation erasable.
- **Two kinds of false entry still become erasable,** as in the first review: one for half of a recording, and one that leaves out a whole wrap.
- **Many disputes are slow to settle.** With two versions of each of 16,384 packets of 1,024 bytes, each `VERSIONS` or `TRUST` took 38 ms. That would be 20 minutes for the wrap.
- **A journal that's cut short after a crash loses its last confirmed write.** A booking was gone, and the log only spoke of an incomplete line. The store can't tell that from a torn write.

## 2027-01-08, where the last review didn't look
The code hadn't changed since the last review. Tried the built server with:
- 167,000 random steps of playbacks, disputes, holds, choices, withdrawals and restarts, across a wrap and at the end of the clock, against a separate model of the receipts, `STATUS`, `HOLES`, `FETCH`, `VERSIONS` and `ERASABLE`
- queries and bookings while other clients correct the entry
- requests sent without waiting for replies, lines at the length limit, playbacks inside packets, and one server's `FETCH` played into another
- ties among hundreds of names, 8,000 shuffled pairs of versions in one tick, and the log of 20,000 disputes about erased observations
- 12 million packets in 64 MB of memory, 4,000 of the largest entries, and merges and restarts in a full memory
- data from the builds before `VERSIONS`, booking and limits, going back to those builds, and a second server on one folder

The model never disagreed, and no confirmed packet or booking was lost. Two new bugs were found, and have since been fixed. Both depend on timing.

1. **A query that waits while its entry is corrected can say that saved packets are missing.**
   - Input: deliver 50,000 packets from instrument 1, packet n with counter n mod 16,384, time 10+n and the data `good`, and a second version of the last. Then use four team connections, without waiting for replies. The first sends `CATALOG a priority=1 instrument=1 packets=50000 size=20 counter=0 start=10 end=50009 wraps=16394,32778,49162`. After 20 ms the second sends `HOLES a`. After 20 to 30 ms more the third sends `WITHDRAW a`, and within 2 ms the fourth sends the same `CATALOG`.
   - Right answer: `OK 1 / disputed 49999 1`, or `ERR missing`. NOTES.md says that `HOLES`, `FETCH`, `VERSIONS` and a `TRUST` of one packet first finish any merge that they depend on. Its only exception is that a list may leave out a new entry.
   - What it did: `HOLES` gave `OK 1 / missing 0 50000` in 9 of 60 tries, with no sign of a merge. In its place, `FETCH a from=49999` gave `OK 0` in 8 of 60, which README.md makes the end of the packets. `VERSIONS a packet=49999` showed no counted version in 3, and a `TRUST` of that packet's first version got `ERR undisputed` in 1.
   - It was also seen once with two clients that each repeated `WITHDRAW` and `CATALOG` and waited for every reply, but never with just one.
2. **After a restart with a merge to finish and a full memory, the server can stop answering and then exit.**
   - Input: with `STET_MEMORY=64M`, deliver 1,000,000 packets of 16 bytes from instrument 2,047, numbered as above, and restart. Catalog entries of 1,000,000 packets for other instruments until one gets `ERR down` (about 340). Withdraw them one at a time until the entry for the delivered packets is accepted, and kill the server 0.1 s into its merge. Start it with the same limit.
   - Right answer: it stays up, and says `ERR down` to what it has no room for, as README.md says for a full memory. The team can then `WITHDRAW` an entry to make room.
   - What it did: in 4 of 20 starts, each `LOGIN` that was tried from 12 s on got no reply, and within about 22 s it exited with 101. The log had hundreds of `task stopped: Memory`, and then `stopped: the long-running work that it started was stopped`. When it was killed in that state, the next start was normal, and the merge had finished.
   - It didn't exit with 96, 128 or 256 MB, in a few tries of each. But with 96 and 256 MB, `STATUS` got no reply for the 6 s that the merge took.

For the owner to decide, worst first. Each was seen, and README.md or NOTES.md allows it.
- **A plain `TRUST` clears a misfit that nobody has seen.** An entry gave 3 packets for a recording of 4, whose last two shared a tick. A stray misfit was trusted, the fourth packet arrived, and the same `TRUST` sent again made the observation erasable. `HOLES` said only `misfit` both times, and neither `FETCH` nor `VERSIONS` could show the fourth packet.
- **A `RETRY` from before `VERSIONS` still lets an unchosen version be erased.** After the upgrade, a repeat of the rival filled the hole as `new`, and `ERASABLE` listed the observation. Nothing shows which holes are of that kind.
- **A `BOOK` that waits for a merge can leave out a more important entry, without saying so.** An entry with priority 255 was sent 0.1 s after the `BOOK`, whose whole budget then went to one with priority 1.
- **A clock that stamps over half a wrap with one tick wastes every contact.** With 9,000 packets in a wrap's tick, the entry was accepted. `PLAN` asked for the same 808 packets again after each replay, which counted as duplicates, and `FETCH` gave packet 24,884 as 8,500. The observation didn't become erasable.
- **A full memory can stop the team from reading packets back.** With 256 MB filled by entries, `FETCH` got no reply for packets of 16 bytes, even after a restart, and only sometimes did for those of 1,024. It can't be asked for a smaller page.
- **A list's time grows with its packets, and not its ranges.** For 4,000 untouched entries of 1,000,000 packets, a `PLAN` with room for them all took 18 s to give 4,000 lines. The same `BOOK` kept a station waiting for 17 s.
