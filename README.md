# Orbiter Playback Accountant

A Mars orbiter's recorder can't free space until its observations have reached Earth. This TCP server collects overlapping playbacks from several ground stations, merges them against the recorder's catalog, and tells the team what's safe to erase and which holes to ask for in the next contact. It keeps every intact packet on disk.

## Running it

    stet build
    stet build src/simulator/main.stet

    export STATION_TOKEN=change-this-station-token TEAM_TOKEN=change-this-team-token
    STATION_TOKENS=madrid:$STATION_TOKEN TEAM_TOKENS=ann:$TEAM_TOKEN \
      tmp/main --listen 127.0.0.1:7000 --data data &

Each `_TOKENS` variable is a comma-separated list of `name:token`. Traffic isn't encrypted, so use a tunnel on a network that you don't trust.

Once the server says that it's listening, the simulator can play the orbiter, three noisy stations and the team against it. It needs an empty data folder, and `--help` lists its options.

    $ tmp/simulator --server 127.0.0.1:7000
    contact 1: 2 ranges, 29,999,776 bytes
    contact 2: 163 ranges, 29,999,536 bytes
    contact 3: 180 ranges, 17,794,816 bytes
    contact 4: 140 ranges, 956,416 bytes, erased camera-1 camera-4 radar-2 radar-5 spectrometer-6
    contact 5: 2 ranges, 4,128 bytes, erased spectrometer-3
    the recorder is empty

## The protocol

A request is one line of words, in the order shown. The reply is `OK …` or `ERR word`, and a listing is `OK n` followed by n lines. src/rejection.stet explains the words. There's also `ERR long` for a line over 4,096 bytes, and `ERR down` if the disk failed or memory or disk is full. After `ERR down` or no reply, a write may or may not have happened. A `CATALOG` or a `PLAYBACK` is always safe to send again.

A connection begins with `LOGIN station TOKEN` or `LOGIN team TOKEN`.

### Stations

A station sends `PLAYBACK n`, followed by n bytes of frames, up to 1 MiB. A frame is a packet's size in four big-endian bytes, and then the packet as it was heard. A packet is a CCSDS space packet with an 11-bit instrument number, a 14-bit counter, a 48-bit time and a CRC-32, laid out as src/packets.stet shows. The reply comes once the packets are on disk:

    OK new=940 unmatched=0 disputed=0 duplicate=57 damaged=3

`new` packets filled holes. `unmatched` ones have no catalog entry yet, and are counted when it arrives. A `disputed` one differs from another packet with the same place, has a time that's out of order with the packet next to it, or doesn't fit its entry.

### The team

| Request | What it does |
|-|-|
| `CATALOG name priority=P instrument=I packets=N size=S counter=C start=T end=T [wraps=T,T…]` | Adds an observation. `size` is its largest packet's, in bytes, and `counter` is its first packet's. `start` and `end` are the times of its first and last packets, and `wraps` those of each later packet whose counter is 0. Priority goes from 0 to 255, the most important. |
| `ERASABLE` | Lists the observations that are safe to erase. |
| `ERASED name` | Records that the recorder has freed one. It's refused unless that was safe. |
| `PLAN budget=B overhead=H` | Lists the ranges to replay, as `name first count`, most important first. A range costs H bytes, plus `size` for each packet. |
| `STATUS name`, `LIST` | Describe one observation or all. Each is `merging`, `incomplete`, `disputed`, `erasable` or `erased`. |
| `HOLES name` | Lists `missing first count` and `disputed first count`, and `misfit` if a packet didn't fit the entry. |
| `FETCH name from=K` | Lists the packets that have arrived, from K on, as `number base64`. A reply holds about 1 MiB of packets, so ask again until one is empty. |
| `SET name priority=P` | Changes a priority. |
| `TRUST name` | Ends a dispute, by accepting the entry and the version of each packet that was counted first. |
| `RETRY name` | Turns the disputed packets back into holes. |
| `WITHDRAW name` | Removes an entry, to correct it or to make room. Its packets are kept. |

Packets are numbered from 0 within their observation, so a number means the same packet whichever wrap it's in.

    > LOGIN team change-this-team-token
    OK ann
    > CATALOG dunes priority=5 instrument=7 packets=20000 size=1024 counter=16000 start=1000 end=9000 wraps=1200,8500
    OK
    > HOLES dunes
    OK 1
    missing 0 20000
    > PLAN budget=1000000 overhead=2000
    OK 1 cost=999376
    dunes 0 974

An observation can have 1,000,000 packets, and the catalog 100,000 observations. Packets are never deleted, so the data folder only grows.

## What's proved

- **Damage is noticed.** A packet is accepted exactly when its kind, length and CRC-32 are right, and its instrument, time and counter are read from the right bits. A CRC-32 misses about one in four billion randomly damaged packets.
- **Wraps are never confused.** If the catalog entry is true and the clock behaves as NOTES.md says, each recorded packet is given its own number, however unevenly the instrument sends.
- **Nothing is erasable early.** A new observation is missing all of its packets, and a packet fills only its own hole. An observation is erasable exactly when it's still on the recorder, its early packets have been counted, and nothing is missing or disputed. Finding a packet's observation, counting the early packets and listing the erasable names are only tested.
- **A replay list fits its budget,** with the overhead of each range.
- **Priority is respected.** Observations are served in order of priority. If a missing packet is left out, then all that remained for later observations was too little to ask for that packet in a range of its own. For this rule and the last, gathering the observations and printing the list are only tested.

Two rules are checked on every change, and nothing is saved if one is broken: a saved packet is never changed or removed, and a hole is only filled by a saved packet with that number.

The rest is only tested. That includes signing in, that confirmed packets survive crashes and power failures, stations that deliver at once, the order among equal priorities, and that no other ranges would cover the same holes for less.

## Where things are

| In src/ | |
|-|-|
| packets, playbacks | The packet format, and the frames and receipts around it |
| catalog | An entry, and which packet a time and a counter stand for |
| observations | Holes, disputes, and when it's safe to erase |
| replays | The replay list |
| state | The stored tables, and their rules |
| protocol, commands, queries, rejection | Requests and replies |
| main, talk, access | Starting up, connections and signing in |
| simulator/ | The orbiter and the stations |

The scripts in test/ run a simulated mission and the largest inputs through the built server.
