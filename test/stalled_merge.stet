// Restarts the built server with a full memory and a merge to finish. It has to keep answering, and
// withdrawing other entries has to make room for the merge.
import exec
import tasks
import ./support/driver { Client, connect, entry, packet, stop_server }
import ./support/filling { deliver_many, fill_memory, largest, last_instrument, start_small_server }

fn deliver() {
  server = start_small_server()
  var station = connect("station")
  deliver_many(edit station, last_instrument)
  stop_server(server)
}

// Returns the entries that fill the memory.
fn kill_during_merge() -> List<Text> {
  server = start_small_server()
  var team = connect("team"), merger = connect("team"), others = fill_memory(edit team)
  while team.ask("STATUS a") == "ERR missing" {
    withdraw_one(edit team, edit others)
    merger.send_without_waiting(entry("a", last_instrument, largest, 16))
    _ = tasks.sleep(100ms)
  }

  _ = exec.stop(server, :kill, 10s)
  others
}

fn withdraw_one(edit team: Client, edit others: List<Text>) {
  team.check("WITHDRAW {others.pop() else panic("there was never enough room")}", "OK")
}

fn check_answer_or_down(reply: Str, answer: Str) {
  if reply != "ERR down" and not reply.starts_with(answer) { panic("{reply}, and not {answer}") }
}

fn main() {
  deliver()
  var others = kill_during_merge()
  server = start_small_server()
  var team = connect("team"), planner = connect("team"), station = connect("station")

  // Each PLAN takes the merge as far as the memory allows, while the others make their requests.
  var plans = 0
  while team.ask("STATUS a") != "OK a incomplete priority=1 packets=1000000 missing=600000" {
    planner.send_without_waiting("PLAN budget=100 overhead=0")
    plans += 1
    _ = tasks.sleep(200ms)
    team.check("ERASABLE", "OK 0")
    check_answer_or_down(station.play_once([packet(0, plans)]), "OK new=1 ")
    withdraw_one(edit team, edit others)
  }

  for _ in 0..plans { check_answer_or_down(planner.read_reply(), "OK 1 cost=96") }
  planner.check("PLAN budget=100 overhead=0", "OK 1 cost=96")
  stop_server(server)
}
