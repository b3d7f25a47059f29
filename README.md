# Orbiter Playback Accountant

A Mars orbiter's recorder can't free space until its observations have reached Earth. Each observation comes down as a run of packets, and several ground stations hear overlapping parts of it. This TCP server collects what they hear, and keeps every intact packet on disk. It compares the packets with the recorder's catalog to find the *holes*, which are those that haven't arrived. It then tells the team what's safe to erase, and which holes to ask for in the next contact with the orbiter.

## Running it

Build the server, and start it with a token for one station and one member of the team.

    stet build
    export STATION_TOKEN=change-this-station-token TEAM_TOKEN=change-this-team-token
    STATION_TOKENS=madrid:$STATION_TOKEN TEAM_TOKENS=ann:$TEAM_TOKEN \
      tmp/main --listen 127.0.0.1:7000 --data data &

It prints `listening on 127.0.0.1:7000` when it's ready. Each `_TOKENS` variable is a comma-separated list of `name:token`. Traffic isn't encrypted, so use a tunnel on a network that you don't trust.

If the server can't run, it exits with 2 for a bad setting, 3 if another server is using the data folder, 4 if the data is damaged, and 1 for anything else.

## From an entry to `ERASED`

In this example you play both a station and the team, against a server with an empty data folder. Packets are binary, so it uses a little Python. Save this as client.py:

```python
import socket, struct, zlib

def connect(role, token):
    connection = socket.create_connection(("127.0.0.1", 7000)).makefile("rwb")
    send(connection, f"LOGIN {role} {token}")
    return connection

def send(connection, line, body=b""):
    connection.write(line.encode() + b"\n" + body)
    connection.flush()
    reply = connection.readline().decode()
    words = reply.split()
    if len(words) > 1 and words[1].isdigit():  # That many more lines follow.
        reply += "".join(connection.readline().decode() for _ in range(int(words[1])))
    print(reply, end="")

def packet(instrument, counter, time, data):
    header = struct.pack(">HHH", 0x0800 + instrument, 0xC000 + counter, 16 + len(data) - 7)
    checked = header + time.to_bytes(6, "big") + data
    return checked + struct.pack(">I", zlib.crc32(checked))

# Delivers packets of 100 bytes. Packet n has the counter n and the time 1000 + n.
def play(station, instrument, numbers):
    packets = [packet(instrument, n, 1000 + n, bytes(84)) for n in numbers]
    frames = b"".join(struct.pack(">I", len(p)) + p for p in packets)
    send(station, f"PLAYBACK {len(frames)}", frames)
```

Start `python3` in the same folder, and sign in.

    >>> from client import connect, send, play
    >>> team = connect("team", "change-this-team-token")
    OK ann
    >>> station = connect("station", "change-this-station-token")
    OK madrid

The team catalogs an observation of ten packets from instrument 7. The station hears seven of them, so nothing is safe to erase yet.

    >>> send(team, "CATALOG dunes priority=5 instrument=7 packets=10 size=100 counter=0 start=1000 end=1009")
    OK
    >>> play(station, 7, [0, 1, 2, 5, 6, 7, 9])
    OK new=7 unmatched=0 disputed=0 duplicate=0 damaged=0
    >>> send(team, "HOLES dunes")
    OK 2
    missing 3 2
    missing 8 1
    >>> send(team, "ERASABLE")
    OK 0

The team books the holes for Monday's contact, which has room for 1,000 bytes and spends 10 on each range. Each line of the list gives an observation, a first packet and a count.

    >>> send(team, "BOOK mon budget=1000 overhead=10")
    OK 2 cost=320
    dunes 3 2
    dunes 8 1

The orbiter plays those packets again, and the team closes the contact. The observation is now safe to erase, and once the recorder has freed it, the team records that.

    >>> play(station, 7, [3, 4, 8])
    OK new=3 unmatched=0 disputed=0 duplicate=0 damaged=0
    >>> send(team, "CLOSE mon")
    OK mon ranges=2 cost=320 asked=3 missing=0
    >>> send(team, "ERASABLE")
    OK 1
    dunes
    >>> send(team, "ERASED dunes")
    OK
    >>> send(team, "STATUS dunes")
    OK dunes erased priority=5 packets=10 missing=0

The examples further down carry on in this session.

## A simulated mission

The simulator plays the orbiter, three noisy stations and the team, until the recorder is empty. It needs a server of its own with an empty data folder, and `--help` lists its options. Run this in the shell that has the tokens.

    stet build src/simulator/main.stet
    STATION_TOKENS=madrid:$STATION_TOKEN TEAM_TOKENS=ann:$TEAM_TOKEN \
      tmp/main --listen 127.0.0.1:7001 --data "$(mktemp -d)" &

Once that server is listening, fly the mission.

    $ tmp/simulator --server 127.0.0.1:7001
    contact 1: 2 ranges, 29,999,776 bytes
    contact 2: 163 ranges, 29,999,536 bytes
    contact 3: 180 ranges, 17,794,816 bytes
    contact 4: 140 ranges, 956,416 bytes, erased camera-1 camera-4 radar-2 radar-5 spectrometer-6
    contact 5: 2 ranges, 4,128 bytes, erased spectrometer-3
    the recorder is empty

## The protocol

A connection begins with `LOGIN station TOKEN` or `LOGIN team TOKEN`. A request is one line of words, in the order shown, with its command in capitals. Extra spaces are ignored, and the line may end in CR LF. The reply is `OK …` or `ERR word`, and a listing is `OK n` followed by n lines.

### Stations

A station sends `PLAYBACK n`, followed by n bytes of frames, up to 1 MiB. A frame is a packet's size in four bytes, and then the packet as it was heard. A packet is a CCSDS space packet of 16 to 65,542 bytes. All numbers are big-endian.

| Bytes | What they hold |
|-|-|
| 2 | The bits 00001, and then the instrument's number in 11 bits |
| 2 | Two grouping bits, which may have any value, and then a 14-bit counter that goes back to 0 after 16,383 |
| 2 | The whole packet's size, less 7 |
| 6 | The spacecraft's time, in ticks |
| Any number | The data |
| 4 | The CRC-32 of all that comes before it, as zlib computes it |

The reply is a receipt, which comes once the packets are on disk. It counts five kinds of packet.

- A `new` packet filled a hole.
- An `unmatched` one has no catalog entry yet. It's saved, and a *merge* counts it when its entry arrives.
- A `disputed` one differs from another packet with the same place, has a time that's out of order with the packet next to it, fills a hole that `RETRY` made, or doesn't fit its entry. The last kind is called a *misfit*.
- A `duplicate` has the same bytes as one that had already arrived.
- A `damaged` one has the wrong first bits, size or CRC-32, and isn't saved.

### The team

A name has 1 to 64 letters, digits, `-`, `_` or `.`. Packets are numbered from 0 within their observation, so a number means the same packet whichever wrap of the counter it's in.

| Request | What it does |
|-|-|
| `CATALOG name priority=P instrument=I packets=N size=S counter=C start=T end=T [wraps=T,T…]` | Adds an observation. `size` is its largest packet's, in bytes, and `counter` is its first packet's. `start` and `end` are the times of its first and last packets, and `wraps` those of each later packet whose counter is 0. Priority goes from 0 to 255, the most important. |
| `ERASABLE` | Lists the observations that are safe to erase. |
| `ERASED name` | Records that the recorder has freed one. It's refused unless that was safe. |
| `PLAN budget=B overhead=H [ranges=R]` | Lists the ranges to replay, as `name first count`, most important first. A range costs H bytes, plus `size` for each packet. With `ranges=R`, from 1 to 100,000, no observation gets more than R ranges. Held observations are left out, and if there are N of them, the first line ends with ` held=N`. Booked packets are left out too, and if N of those are missing, ` booked=N` comes last. It reserves nothing. |
| `BOOK contact budget=B overhead=H [ranges=R]` | Gives `PLAN`'s reply, and saves that list as an open contact, even if it's empty. For a contact that's already open, it replies as `CONTACT` does, or with `ERR exists` if the budget, the overhead or the limit differs. Having no limit differs from having any. |
| `CONTACT contact` | Lists an open contact's ranges as `BOOK` did, after `OK n cost=C`. |
| `CONTACTS` | Lists the open contacts by name, as `contact ranges=R cost=C asked=N missing=M`. N counts every packet in its ranges, and M those that are missing now. |
| `CLOSE contact` | Forgets a contact whose pass is over or cancelled, so that whatever it didn't bring can be asked for again. The reply is `OK` and its line from `CONTACTS`. |
| `STATUS name`, `LIST` | Describe one observation or all. Each is `merging`, `incomplete`, `disputed`, `erasable` or `erased`, or `unsafe` in place of `erasable` once damage has been met. |
| `HOLES name` | Lists `missing first count`, then `booked first count contact` for each of its ranges in an open contact, then `disputed first count`, and `misfit` if a packet didn't fit the entry. For a held observation it ends with `oversize S`, the size of the largest packet that has held it since it was last released. |
| `FETCH name from=K` | Lists the packets that have arrived, from K on, as `number base64`. A reply holds about 1 MiB of packets, so ask again until one is empty. |
| `VERSIONS name packet=K` | Lists each saved packet that fits the entry as number K, as `digest counted base64` or `digest other base64`, in order of digest. The digest is the whole packet's SHA-256, in lowercase hex. A missing packet has no counted version. |
| `SET name priority=P` | Changes a priority. |
| `TRUST name packet=K version=DIGEST` | Counts that version and settles that packet alone, even in an erased observation. If the counted version changes, any neighbor that's out of time order with it becomes disputed. A digest that `VERSIONS` doesn't list gets `ERR version`. If K isn't disputed, nothing changes, and the reply is `OK` for the counted version and `ERR undisputed` for another. |
| `TRUST name` | Vouches for the entry. It clears the misfit and releases any hold, but settles no disputed packet. |
| `RETRY name` | Turns the disputed packets back into holes. It settles nothing, since a replay can't be told from a repeat. Whichever version fills such a hole is counted, and the packet is disputed again. |
| `WITHDRAW name` | Removes an entry, to correct it or to make room. Its packets are kept. Its ranges, and their cost, are taken out of every contact, and those stay open. |

### Errors

| `ERR` | What it means |
|-|-|
| `denied` | The first line wasn't a `LOGIN` with a good token for that role. |
| `busy` | The server has too many connections, or can't check a token now. |
| `long` | The line is over 4,096 bytes. |
| `unknown` | There's no such command for the client's role. |
| `args` | The request has the wrong number of words. |
| `bad` | A word is malformed or out of range. |
| `framing` | The playback ends partway through a frame, so none of it was saved. |
| `inconsistent` | The entry's times and wraps don't give each of its packets its own number. |
| `missing` | There's no such observation or open contact. |
| `exists` | A different entry or contact already has that name. |
| `overlap` | The instrument has another observation at that time. |
| `unsafe` | The observation isn't safe to erase. |
| `erased` | The observation has been erased, so it can't be retried. |
| `version` | The packet has no version with that digest. |
| `undisputed` | The packet isn't disputed, so another version can't be counted. |
| `full` | The catalog is full, or there'd be too many open contacts or ranges. |
| `down` | The disk failed, saved data is damaged, or memory or the disk is full. The log says which, and the connection stays open. |

After `ERR down` or no reply, a write may or may not have happened. A `CATALOG`, a `BOOK` or a `PLAYBACK` is safe to send again.

### Sizes

An observation can have 1,000,000 packets, and the catalog 100,000 observations. Until it's erased, each takes about 125 KB of memory for each million packets. Packets are never deleted, so the data folder only grows.

`VERSIONS` and a `TRUST` of one packet read through that packet's whole wrap, which takes about a second if it has 16,384 of the largest packets. `VERSIONS` gives every version in one reply, so they have to fit in memory about three times over.

## Limiting an observation's ranges

The orbiter replays an observation by one command, which holds only so many ranges. `ranges=R` keeps a list to that many for each observation, whatever other contacts have booked. A list that's already within the limit is unchanged.

    >>> send(team, "CATALOG crater priority=5 instrument=8 packets=20 size=100 counter=0 start=1000 end=1019")
    OK
    >>> play(station, 8, [n for n in range(20) if n not in (0, 6, 7, 13, 19)])
    OK new=15 unmatched=0 disputed=0 duplicate=0 damaged=0
    >>> send(team, "PLAN budget=600 overhead=10")
    OK 4 cost=540
    crater 0 1
    crater 6 2
    crater 13 1
    crater 19 1
    >>> send(team, "PLAN budget=600 overhead=10 ranges=2")
    OK 2 cost=320
    crater 0 1
    crater 6 2

Packets 13 and 19 stay missing and unbooked, for a later list. But if the budget has room, ranges are joined across the narrowest gaps to reach more holes, before a less important observation gets anything. That replays packets that have arrived, so a list can cost much more with a limit than without.

    >>> send(team, "PLAN budget=1700 overhead=10 ranges=2")
    OK 2 cost=1520
    crater 0 1
    crater 6 14

## Booking contacts ahead

A packet is *booked* while it's inside a range of an open contact, whether or not it has arrived, and no new range includes it. A booked list has been sent up, so only `WITHDRAW` changes it. Contacts' names have the same form as observations', and the two never clash.

    >>> send(team, "BOOK tue budget=320 overhead=10")
    OK 2 cost=320
    crater 0 1
    crater 6 2
    >>> send(team, "BOOK wed budget=320 overhead=10")
    OK 2 cost=220 booked=3
    crater 13 1
    crater 19 1
    >>> send(team, "CONTACTS")
    OK 2
    tue ranges=2 cost=320 asked=3 missing=3
    wed ranges=2 cost=220 asked=2 missing=2

Tuesday's pass brings all but packet 7. Once that contact is closed, the packet can be asked for again.

    >>> play(station, 8, [0, 6])
    OK new=2 unmatched=0 disputed=0 duplicate=0 damaged=0
    >>> send(team, "CLOSE tue")
    OK tue ranges=2 cost=320 asked=3 missing=1
    >>> send(team, "PLAN budget=320 overhead=10")
    OK 1 cost=110 booked=2
    crater 7 1

There may be 1,000 open contacts, with 100,000 ranges among them, and a `BOOK` that would pass either limit gets `ERR full`. Other writes wait for a `BOOK`, which takes about a second for 100,000 ranges, and as long for each 100 million packets that it asks for. A `BOOK`, a `CLOSE` or a `WITHDRAW` needs about 1 KB of spare memory for each range that it books or frees. If it gets `ERR down` for lack of that, raise `STET_MEMORY` and send it again.

## If an entry is false

The server only knows of an observation from its entry, so it compares each packet with the entry and with the packets next to it.

- A first packet, a last one or one at a wrap is a misfit unless it has the time that the entry gives. It isn't counted, so the observation can't be completed by it, even after `TRUST`.
- A wrong wrap time can get packets counted in the wrong wrap. They're disputed once they have a neighbor whose time is out of order, or the real packet arrives. Only those numbers are marked, and `FETCH` gives the misplaced packets until the entry is corrected.
- Some false entries can't be told from true ones, and their observations do become erasable. One describes just a part of a recording, with the right times for that part. Another leaves out 16,384 consecutive packets, none of which ever arrives.
- A packet that's larger than `size` is a misfit. If it would otherwise fill a hole, it also *holds* its observation, which `PLAN` then leaves out. That includes a packet that a merge finds, and a repeat, which the receipt counts as disputed. Only a plain `TRUST` or `WITHDRAW` releases a hold. `size` is believed until such a packet arrives, so the replay that brings it can take more than `PLAN` said.

To correct an entry, `WITHDRAW` it and send the right one. Its packets are then counted afresh.

## If saved data is damaged

A request that needs damaged data gets `ERR down`, and the log names the file. Once any request or merge has met damage, nothing is safe to erase until the server is next started. `ERASABLE` gets `ERR down`, `STATUS` and `LIST` say `unsafe` in place of `erasable`, and `ERASED` gets `ERR unsafe` unless the observation is already erased. A full disk or memory isn't damage.

**The server only knows of damage that it has met since it started.** It doesn't search for any, and after a restart it calls the same observations erasable again. So stop it, and restore the data folder before you start it again. Replace the whole folder with a copy from before the damage. Whatever was delivered, cataloged or booked after that copy has to be sent again.

Until then, other requests go on as far as they can, though the store may in time refuse new packets. An observation whose merge meets damage stays `merging`, and `PLAN` and `BOOK` get `ERR down` until its entry is withdrawn. If the damage is in what the store reads as it opens, the server exits with 4 and doesn't listen.

## If memory is full

The limit is `STET_MEMORY`, or else the machine's memory. Keep the catalog under half of it, since the store's caches and buffers take up to about a fifth more as packets are read and saved.

| In use | What gets `ERR down` |
|-|-|
| 75% | A new entry or booking, and any request that needs much memory itself, such as a large playback, a full page of `FETCH` or a merge of a large entry |
| 78% | Every merge, so its observation stays `merging`, and each request that waits for one, including `PLAN` and `BOOK` |
| 81% | Every playback with an intact packet |

That leaves room for `STATUS`, `ERASABLE` and `WITHDRAW`, though they too may get `ERR down` for about two seconds after a burst of playbacks has reached its limit. To go on, withdraw entries, whose packets are kept. A merge is taken up again by the next request that needs it, such as `HOLES`, or at the next start. In 64 MB, a merge of a million packets can need about 100 of the largest entries to be withdrawn.

Reading packets back can still fill the caches further, and from about 87% even a `WITHDRAW` may get `ERR down`, or a connection may be closed with no reply. Restart the server then, which empties the caches, and withdraw entries or raise `STET_MEMORY`. The limit also allows just one connection for each 16 MB, and any more get `ERR busy`.

## What's proved

Everything in this section is proved for all inputs, and the next section has what's only tested. The numbers are those of the rules in NOTES.md. A *change* is one write to the saved data, and what's said of every change also covers code that's added later.

**Erasing (1)**
- Until damage is met, `ERASABLE` lists exactly the observations that are still on the recorder, have finished merging, and have nothing missing or in doubt.
- For each of those, and each that's recorded as erased, an intact packet has been saved for every number in the entry.
- A packet is accepted as intact exactly when its kind, length and CRC-32 are right. Its instrument, time and counter are read from the right bits.
- Once damage has been recorded, it stays so while the server runs. An `ERASABLE` that's told of it is refused, and so is an `ERASED` of anything that isn't erased yet. Every change and every read of the disk goes through the function that records it.

**Disputes (1, 5)**
- Each new packet for an observation fills its hole, or else raises a dispute or a misfit. So does each early one that a merge reaches. Consecutive packets whose times are out of order are disputed.
- Only the team's commands can settle such a doubt. No playback, merge, `RETRY` or plain `TRUST` ends a dispute. That takes `WITHDRAW`, or a `TRUST` that names a saved version that fits the entry.
- That version is then counted, and no other packet is settled. If it replaces another, each neighbor that's out of order with it is disputed.
- No change replaces the counted version of a packet that isn't disputed, unless its entry is withdrawn. `FETCH` reads that version's bytes, and `VERSIONS` finds exactly the saved packets that fit.

**Wraps and entries (2)**
- If the entry is true and the clock behaves as NOTES.md says, each recorded packet is given its own number, however unevenly the instrument sends.
- Even if the entry is false, a packet is only counted as the first, the last or one at a wrap if it has the entry's time for that.
- No change lets one instrument's observations overlap, so no two have a number for the same packet. A packet that arrives for a hole fills it.
- A true entry with a new name is accepted, if it overlaps no other and the catalog has room. An entry is only accepted if some packet could fill each of its holes.

**Replay lists (3, 4)**
- The ranges that `PLAN` prints cost what it says, at the catalog's sizes and with the overhead of each, and that's within the budget. No observation has more of them than the limit allows.
- They're inside their observations, don't overlap, and each begins and ends with a missing packet.
- `PLAN` and `BOOK` first run any merges that are under way. They then give room to each observation that has a hole and isn't held, most important first.
- An observation passes room on only if it can't reach another unbooked hole with it, by adding a range or by making its last one longer.
- A new list never asks for a held observation. A packet that's too large for its hole holds the observation, whether it's new, a repeat or found by a merge. Ranges that were booked before then stay booked.

**Bookings (7, 8)**
- No range of a new list includes a booked packet, and no change leaves a packet in two open contacts. Each booked range belongs to an open contact, and to an observation that's in the catalog.
- A `BOOK` of a new contact succeeds exactly when there's room for another contact and its ranges. It then gives the reply that `PLAN` would, and saves just those ranges, with its budget, overhead and limit.
- A repeat succeeds exactly when those three are the same, and changes nothing.
- No change adds a range to an open contact or alters one, and it only loses a range when that observation leaves the catalog.

**Saved packets (5, 10)**
- No change alters or removes a saved packet. Each packet that a change receives is saved, and a playback gets no receipt if one of its changes failed.
- `HOLES`, `FETCH`, `VERSIONS` and a `TRUST` of one packet only succeed if the merge has reached every saved packet of the observation. A list only asks for such an observation.
- During a merge, a receipt never calls a repeat of a saved packet `new`.

**Roles (6)**
- A client gets a role only by a token from that role's list.
- Only a station's connection delivers packets, and only the team's runs the queries and commands.

Two rules are also checked on every change, and nothing is saved if one is broken: a saved packet is never changed or removed, and a hole is only filled by a saved packet with that number.

### What the proofs take on trust

The proofs trust the toolchain's store and token check, and the disk. If a saved packet is later damaged there, its observation can still be erasable until the server meets the damage. A CRC-32 also misses about one in four billion randomly damaged packets.

They start from an empty data folder, and data from early builds has two exceptions. Packets that were counted without comparing their times are only compared if their entry is withdrawn and sent again. A hole that was left by a `RETRY` in a build without `VERSIONS` is an ordinary hole.

## What's only tested

Whatever isn't listed above is only tested. These parts matter most.

- **The way to and from the proved code.** That's reading the tokens and a request, splitting a playback into packets, passing on the right packets, name, version, budget, overhead and limit, and sending back the answer.
- **Most replies.** That's the text of all but `ERASABLE`, `PLAN` and a new `BOOK`. It includes the list in a repeated `BOOK`, a contact's `missing=M`, and the counts in `held=N` and `booked=N`.
- **Failures and races.** That's restarts, crashes, power failures, damaged files, a full memory and clients that act at once.
- **Damage.** Tests show that it's recognized, that each request is told of it, and that `STATUS` and `LIST` then say `unsafe`.
- **Disputes and holds.** Tests show that good packets raise no doubt, that a repeat doesn't raise one again, and that only a plain `TRUST` or `WITHDRAW` releases a hold.
- **Replay lists.** Tests show that an observation's ranges are the cheapest for its holes, that joining its earlier ranges wouldn't reach another hole, that a list that's already within its limit is unchanged, and the order among equal priorities.
- **Contacts.** Tests show that a contact stays open until its own `CLOSE`.
- **Merges.** Tests show that a merge finishes if its data is sound and there's room, that a request that waited for it then gets its answer, and that one that can't finish doesn't stop the server (9).

## Where things are

| In src/ | What it has |
|-|-|
| main, talk, access | Starting up, connections and signing in |
| protocol, rejection | Parsing a request, and why one is refused |
| stations, team | Running each role's requests on the store |
| commands, queries | What the team's requests change, and their replies |
| merges | Which requests wait for a merge, and running one |
| packets, playbacks | The packet format, and the frames and receipts around it |
| catalog | An entry, and which packet a time and a counter stand for |
| observations | Holes, disputes, holds, and when it's safe to erase |
| replays, planner | What a replay list is, and how one is chosen |
| contacts | The open contacts and their booked ranges |
| state, promises | The stored tables, their rules, and what's proved of every change to them |
| storage, damage, memory | What happens when the store fails, its data is damaged or memory is full |
| simulator/ | The orbiter and the stations |

`stet prove` checks the proofs, and `stet test --scripts` runs the tests.

- src/scenes/ runs the real server on a simulated network, disk and clock. It has a file for each subject, and their shared helpers are in helpers.tests.
- src/model.tests compares each command and query with a plain model, and the other .tests files in src/ test the module with their name. Any test can take its entries and packets from src/samples.tests.
- The scripts in test/ run a simulated mission, a full catalog, the most ranges that can be booked, a damaged file and three kinds of full memory through the built server.

The script for the largest observation and packets can take over a minute, so it's run by hand:

    stet build && stet build slow/largest_observation.stet -o tmp/largest
    (built=$PWD/tmp && cd "$(mktemp -d)" && PROGRAM=$built/main PORT=7100 "$built/largest")
