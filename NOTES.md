# Notes

## Rules that must always hold
1. We're never told to erase an observation until every one of its packets has arrived intact. Once a packet is disputed, that also waits until the team has named its version or withdrawn the entry, whatever is retried, resent or restarted. Once the server has met damaged data, it calls nothing safe to erase for as long as it runs.
2. A packet is never taken for one with the same counter from another wrap.
3. A replay list, planned or booked, never costs more than its budget, counting the overhead of each range. Nor does it have more ranges for one observation than its limit allows.
4. A less important observation never gets room in a contact that a more important one could use when the list was made. A booked hole can't use it. Nor can a held observation, so a new list never asks for one.
5. A packet that the server has confirmed is never lost or changed, even if the power fails. `FETCH` gives the version that the team chose, and the others are kept.
6. Only a station can deliver packets, and only the team can read or change the catalog.
7. No packet is ever in two open contacts, even when two of us book at once.
8. A confirmed booking survives a power failure, and only its `CLOSE` or a `WITHDRAW` changes it. So a `BOOK` is safe to send again, with or without a limit.
9. A merge that can't be finished never stops the server.
10. No reply takes a saved packet for missing because its merge isn't finished, with two exceptions. One is the count beside `merging`. The other is that a playback never waits for a merge, so its receipt counts a different version of a packet that the merge hasn't reached as `new`. That packet is disputed when the merge gets there.

## Other rules

### Entries
- The spacecraft's clock is taken never to go back, to stamp at most half a wrap (8,192) of an instrument's packets with one time, and to tick between two observations by one instrument. If more than half a wrap on one side of a wrap shares its tick, the observation can't be completed, and unless its entry shows that and is refused, some packets may be counted in the wrong wrap.
- One instrument's observations can't overlap in time, even by a tick, or after one has been erased.
- An entry that could never be completed is refused as inconsistent. That includes one that gives a packet two times, and one whose `start` or `end` shares a wrap's tick from more than half a wrap away.
- Repeating an entry changes nothing, not even its priority. A different entry under the same name is refused.

### Playbacks and disputes
- A playback's packets are counted in order of their times, and those with the same time in the order sent. That decides which of two versions in one playback comes first.
- A station can work out from its receipts when an instrument has an observation. That doesn't count as reading the catalog.
- Two consecutive packets whose times are out of order are both disputed.
- A packet that arrives again with the same bytes never reopens a dispute, unless it fills a hole that `RETRY` opened. Withdrawing an entry and adding it again does, and forgets that it was erased.
- Until a retried packet arrives again, `STATUS` and `HOLES` show it as missing and not as disputed, and choosing its version gets `ERR undisputed`. `RETRY` doesn't clear a misfit, which takes a plain `TRUST` or a corrected entry.
- A dispute about an erased observation is logged and shown by `HOLES`, but the observation stays erased and can't be retried.

### Merges
- `PLAN`, `BOOK`, `HOLES`, `FETCH`, `VERSIONS` and a `TRUST` of one packet first finish any merge that they depend on, so they may wait, or get `ERR down` if it can't be finished. A repeated `BOOK` waits too.
- If the one entry that a request names is withdrawn during that wait, it may get `ERR missing`, even if the entry has been sent again. An entry that's added during that wait may be left for the next list.
- A merge counts packets in order of time, and then from the smallest. So a packet that's too large only holds the observation if no version that fits comes before it.

### Replay lists
- Among equal priorities, the observation with the fewest bytes missing and not booked is replayed first, and then by the bytes of its name, so capitals come first.
- An observation's unbooked holes are asked for from its first packet on, and the last range is cut short to fit. Room that's too small for its next packet goes to later observations.
- Two holes share a range if replaying the packets between them costs no more than another range would, and none of those is booked.
- A limit never just cuts a list off. An observation that needs more ranges than its limit still gets as many of its holes as any list within the limit and the budget could reach. Its ranges are joined across the narrowest gaps that have no booked packet, and among equal gaps, the last first. That's so even if no other observation wants the room.
- An observation stays held, and counts in `held=N`, even once its holes are filled.
- Asking for a `PLAN` again gives the same list until something changes.
- A `BOOK` of a contact that's open gets its list or `ERR exists`, even when no more contacts or ranges can be booked. An empty list can be booked when there's no room for another range.

### Requests and connections
- A word after `overhead=H` that isn't `ranges=R` is `ERR bad`, and a second one is `ERR args`.
- A `packet` that's outside its observation is `ERR bad`, and so is a `version` that isn't 64 lowercase hex digits.
- An `ERASED` that was already being saved when damage was met gets `OK`. One that was still waiting for its turn gets `ERR unsafe`.
- The server closes a connection after a failed `LOGIN`, an unknown command, a line that's too long or a `PLAYBACK` without a good size, and after an hour's silence once it's signed in.
