# Reviews

## 2027-01-08
Read the code and the claims against SPEC.md, and tried the built server with false and impossible entries, odd requests, repeats, strangers holding every connection, shutdowns during a merge, a memory limit, the largest changes and a data folder from the first build. `stet test --for 5m` found nothing more.

These were found and fixed. The commits have the details.
1. `CATALOG … packets=20000 counter=0 start=5 end=5 wraps=5` was accepted, and packet 0 was then counted as 16,384. Other entries that could never be completed were accepted too.
2. During a merge, `PLAN` spent its budget on packets that had arrived, and `HOLES` and `FETCH` took them for missing.
3. `PLAN` got no reply once the catalog took a third of the memory limit.
4. One playback that interleaved 200 long observations wrote 12 GB, in 56 s.
5. A dispute about an erased observation wasn't logged unless it was its playback's first.

These were seen too, and are among the open questions in NOTES.md.
- After `RETRY`, a repeat of the bad version made the observation erasable, and the good one was then a duplicate.
- `TRUST` settled a dispute that arrived after the team's `HOLES`.
- With `size=100` for ten packets of 1,000 bytes, `PLAN budget=1010` asked for all ten, again and again.
- An entry for half of a recording became erasable, as did one that left out a whole wrap, and a false one that the first build had counted.
- Under a wrong wrap time, `FETCH` gave packets from the next wrap.

## 2027-01-08, after booking and limits
Tried the built server with:
- 35,000 random `PLAN`s, among bookings, withdrawals and restarts, against a separate model of the cheapest list
- odd numbers and names, lines cut short, strangers, 60 clients booking at once, and kills while stations and the team were writing
- 100,000 entries, 100,000 ranges, a million holes, a memory limit, the simulator's options and a data folder from before limits
- writes that fail, and data files that were cut short, altered, removed, replaced in use or reached through a link

No list or booking was wrong. Both bugs need a damaged file, and neither has been fixed. To set them up, catalog `b` as in the ticket, and deliver 60,000 packets of 1,024 bytes from instrument 1, packet n with counter n mod 16,384 and time 10+n. Stop the server, flip one bit in the middle of the first `.table` file in the data folder's store/, and start it again.

1. **A merge that meets a damaged packet stops all planning, and then the server can't stay up.**
   - Input: `CATALOG a priority=1 instrument=1 packets=60000 size=1024 counter=0 start=10 end=60009 wraps=16394,32778,49162`, then `PLAN budget=100 overhead=0`, then a restart.
   - Right answer: `ERR down` to both, as README.md and NOTES.md say for a failed disk. After the restart, the server should serve what it can, as it did before the `CATALOG`, or else refuse with exit code 4, which src/main.stet gives for damaged data.
   - What it did: the `CATALOG`, and each `PLAN`, `BOOK` and `HOLES a` after it, panicked with `damaged_row` and closed the connection with no reply. At each of three restarts it said that it was listening, panicked within 0.01 s and exited with 101. So no station can deliver, and the team can't `WITHDRAW a`.
2. **A playback that repeats a damaged packet gets no reply.**
   - Input: catalog `a` before the damage. Afterward, send packets 7,168 to 8,167 again (the first page that `FETCH` couldn't read), and one new packet of `b` in the same playback.
   - Right answer: `ERR down`, as `FETCH` and `VERSIONS` give. README.md only allows no reply when a request runs out of memory.
   - What it did: it panicked with `damaged_row` and closed the connection, each of three times. `b`'s packet was only counted when it was sent alone.

For the owner to decide, worst first. Each was seen, and is either deliberate or a limit of the store.
- **An observation whose saved copy is damaged is still erasable.** In bug 2, after `FETCH a` had got `ERR down`, `ERASABLE` listed `a` and `ERASED a` got `OK`. Until a packet was read, not even the log showed the damage.
- **A limit can starve the other observations** (the open question in NOTES.md). With 2% loss in 50,000 packets of 1,024 bytes, `PLAN budget=30000000 overhead=2000` asked for 1,069 of them, and all 20,000 of a less important observation. With `ranges=100` it asked for 29,100, and none of the other's.
- **A limit can give an important observation's room away.** `a` lacked packet 0 and all from 10 on, and 10 to 19 were booked. `PLAN budget=50000 overhead=10 ranges=1` gave `a 0 1 / b 0 498`, though `b` is less important.
- **Correcting an entry frees ranges that have been sent up.** After `BOOK mon` gave `a 0 10`, a `WITHDRAW` and a `CATALOG` with a larger `size` let `BOOK tue` give `a 0 10` too, and `mon` showed `cost=0`.
- **Correcting an entry forgets that it was erased.** Its settled dispute came back, and after `RETRY`, `PLAN` asked for a packet that the recorder had freed.
- **A booking's cost can be known to be too low.** After a packet of 1,000 bytes held an entry with `size=100`, its open contacts still showed their old costs, with no warning. After `TRUST`, `PLAN` used 100 again.
- **A `TRUST` that's sent again settles a version that nobody has seen.** A third version arrived between two copies of the same `TRUST a packet=0 version=…`, and the second made `a` erasable.
- **A rival that's larger than `size` can't be seen.** `VERSIONS` didn't list it, `HOLES` said only `misfit`, and a plain `TRUST` made the observation erasable.
- **Two kinds of false entry still become erasable,** as in the first review: one for half of a recording, and one that leaves out a whole wrap.
- **Many disputes are slow to settle.** With two versions of each of 16,384 packets of 1,024 bytes, each `VERSIONS` or `TRUST` took 38 ms. That would be 20 minutes for the wrap.
- **A journal that's cut short after a crash loses its last confirmed write.** A booking was gone, and the log only spoke of an incomplete line. The store can't tell that from a torn write.
