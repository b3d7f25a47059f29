// simulator --server HOST:PORT
//
// Plays an orbiter, three ground stations and the team, until the recorder is empty. It signs in
// with STATION_TOKEN and TEAM_TOKEN. It fails if a replay list is over its budget, or if the server
// calls an observation erasable and can't give back exactly what was recorded.
import cli
import codec
import random
import settings
import tasks
import ../catalog { PacketCount }
import ./client { Client }
import ./spacecraft { Link, Recording }

const stations = 3

data Options is cli.Cli {
  server: settings.Peer,          // the accountant, which should have an empty catalog
  observations: u16 = 6,          // how many the recorder holds
  packets: PacketCount = 40_000,  // the most that one of them has
  budget: Size = 30_000_000,      // the bytes that fit in one contact
  overhead: Size = 2_000,         // the bytes that each requested range costs
  seed: u32 = 1,                  // chooses the observations and the noise
}

type Recorder = Map<Text, Recording>
data Range { name: Text, first: Int, count: Int }

type Problem { message: Text }

Problem is Shown {
  fn text(self) -> Text { @message }
}

pub fn main() {
  options = cli.read<Options>("simulator")
  station_token = settings.secret("STATION_TOKEN")
    else fail Problem { message: "set STATION_TOKEN" }
  team_token = settings.secret("TEAM_TOKEN") else fail Problem { message: "set TEAM_TOKEN" }

  var rng = random.new(options.seed), recorder = Recorder()
  var team = client.connect(options.server, "team", team_token)
  for recording in spacecraft.record(edit rng, options.observations, options.packets) {
    _ = team.ask(recording.catalog_line())
    recorder[recording.name] = recording
  }

  var contact = 0
  while not recorder.is_empty() {
    contact += 1
    (ranges, cost) = plan_contact(edit team, recorder, options)
    seed = rng.below(1 << 30)
    _ = tasks.map_index(stations, index => {
      var station = client.connect(options.server, "station", station_token)
      var link = Link(seed + index)
      forward_pass(edit station, index, edit link, recorder, ranges)
    })

    erased = erase_what_is_safe(edit team, edit recorder)
    news = if erased.is_empty() { "" } else { ", erased {erased.join(" ")}" }
    Console.print(
      "contact {contact}: {ranges.size.with_noun("range", "ranges")}, {cost.with_commas()} bytes{news}"
    )
  }

  Console.print("the recorder is empty")
}

fn number(word: Str) -> Int {
  word.to_int() else fail Problem { message: "{word} isn't a number" }
}

// Returns the replay list, and its cost as the spacecraft would count it.
fn plan_contact(edit team: Client, recorder: Recorder, options: Options) -> (List<Range>, Int) {
  var ranges = List<Range>(), cost = 0
  for line in team.list("PLAN budget={options.budget} overhead={options.overhead}") {
    range = parse_range(recorder, line)
    cost += options.overhead + range.count * find(recorder, range.name).packet_size()
    ranges.push(range)
  }

  if cost > options.budget {
    fail Problem { message: "the replay list costs {cost} bytes" }
  }

  if ranges.is_empty() {
    fail Problem { message: "nothing can be replayed within the budget" }
  }

  (ranges, cost)
}

fn parse_range(recorder: Recorder, line: [Text]) -> Range {
  [name, first, count] = line else fail Problem { message: "{line} isn't a range" }
  range = Range { name, first: number(first), count: number(count) }
  recorded = find(recorder, name).times.size
  if range.first < 0 or range.count < 1 or range.count > recorded - range.first {
    fail Problem { message: "{line} isn't inside its recording" }
  }

  range
}

fn find(recorder: Recorder, name: Str) -> read Recording {
  recorder.get(name) else fail Problem { message: "{name} isn't on the recorder" }
}

// As Earth turns, each station sees half of the contact, which overlaps its neighbor's half.
fn forward_pass(
  edit station: Client,
  index: Int,
  edit link: Link,
  recorder: Recorder,
  ranges: [Range],
) {
  total = ranges.sum(range => range.count)
  (rises, sets) = (total * index / (stations + 1), total * (index + 2) / (stations + 1))
  var played = 0
  for range in ranges {
    recording = find(recorder, range.name)
    for packet_number in range.first..range.first + range.count {
      if rises <= played < sets and link.hear(recording.packet(packet_number)) is some(heard) {
        station.forward(heard)
      }

      played += 1
    }
  }

  station.send_playback()
}

fn erase_what_is_safe(edit team: Client, edit recorder: Recorder) -> List<Text> {
  names = team.list("ERASABLE").map(line => line.join(" "))
  for name in names {
    check_copy(edit team, find(recorder, name))
    recorder.swap_remove(name)
    _ = team.ask("ERASED {name}")
  }

  names
}

fn check_copy(edit team: Client, recording: Recording) {
  var next = 0
  while next < recording.times.size {
    page = team.list("FETCH {recording.name} from={next}")
    if page.is_empty() {
      fail Problem { message: "{recording.name} ends at packet {next}" }
    }

    for line in page {
      if line != ["{next}", codec.base64(recording.packet(next))] {
        fail Problem { message: "packet {next} of {recording.name} isn't what was recorded" }
      }

      next += 1
    }
  }
}
