// These tests run the simulator and the real server together, on a simulated network.
import server/scenarios { CommandResult, host }
import ../main as accountant

fn simulate_mission(options: Str, check: fn(CommandResult)) {
  settings: [Str] = [
    "--listen",
    "0.0.0.0:8090",
    "STATION_TOKENS=madrid:madrid-0123456789abcdef",
    "TEAM_TOKENS=ann:ann-0123456789abcdef",
  ]

  scenarios.run(accountant.main, settings: settings, other_programs: _ => main(), () => {
    tokens = "STATION_TOKEN=madrid-0123456789abcdef TEAM_TOKEN=ann-0123456789abcdef"
    check(
      host("earth").run_command("{tokens} --server server:8090 {options}", program: "simulator")
    )
  })
}

test "a small mission empties the recorder over several contacts" with scenarios {
  simulate_mission("--packets 60 --budget 50000 --overhead 100", result => {
    expect result.exit_code == 0
    expect result.stdout.starts_with("contact 1: ") and not result.stdout.contains(`"`)
    expect result.stdout.contains("contact 3:")
      and result.stdout.ends_with("the recorder is empty\n")
  })
}

test "a mission stops if no packet fits in a contact" with scenarios {
  simulate_mission("--packets 10 --budget 100", result => {
    expect result.exit_code == 1 and result.stderr.contains("nothing can be replayed")
  })
}

// Returns whether the simulator would play that range, from a recording of 47 packets.
fn accepts_range(first: Int, count: Int) -> Bool {
  var rng = random.new(1), recorder = Recorder()
  recording = Recording { ..spacecraft.record(edit rng, 1, 60)[0], times: List.filled(47, 0) }
  recorder[recording.name] = recording
  _ = parse_range(recorder, [recording.name, "{first}", "{count}"]) catch _ { return false }
  true
}

expect not accepts_range(45, 3)

test "a range is only played if it has packets, and the recording has them all" {
  first = each(-1, 0, 1, 46, 47, Int.max_value())
  count = each(-1, 0, 1, 2, 46, 47, 48, Int.max_value())
  expect accepts_range(first, count) == (first >= 0 and count > 0 and i128(first) + count <= 47)
}
