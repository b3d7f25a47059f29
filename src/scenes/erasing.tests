// When an observation is safe to erase (rule 1 in NOTES.md). disputes.tests, false_entries.tests
// and damage.tests have the other things that stop it.
import tasks
import server/scenarios { checkpoint, set_disk_fault }
import ../samples { Recording, crater, dunes, with_flipped_bit }
import ./helpers { ask, catalog, cut_power_and_restart, fetched, play, trust_line, with_server }

with scenarios

test "an observation is erasable only once its last packet has arrived intact" {
  with_server(() => {
    catalog(dunes, packets: 8)
    catalog(crater, packets: 1)
    expect play("madrid", dunes.packets([2, 3, 5])) == "OK new=3"
    expect ask("HOLES dunes") == "OK 3\nmissing 0 2\nmissing 4 1\nmissing 6 2"

    expect play("canberra", dunes.packets([0, 1, 2, 4, 6])) == "OK new=4 duplicate=1"
    expect play("canberra", [with_flipped_bit(dunes.packet(7), 13)]) == "OK damaged=1"
    expect ask("ERASABLE") == "OK 0"

    expect play("madrid", dunes.packets([7])) == "OK new=1"
    expect ask("ERASABLE") == "OK 1\ndunes"
    expect ask("HOLES dunes") == "OK 0"
    expect ask("LIST") == """
      OK 2
      crater incomplete priority=1 packets=1 missing=1
      dunes erasable priority=1 packets=8 missing=0
      """
  })
}

test "a packet that can't be saved doesn't make its observation erasable" {
  with_server(() => {
    catalog(dunes, packets: 1)
    set_disk_fault(:full)
    expect play("madrid", dunes.packets([0])) == "ERR down"
    expect ask("ERASABLE") == "OK 0"

    set_disk_fault(:ok)
    expect play("madrid", dunes.packets([0])) == "OK new=1"
  })
}

test "only a safe observation can be marked as erased, and its packets are kept" {
  with_server(() => {
    catalog(dunes, packets: 1)
    expect ask("ERASED dunes") == "ERR unsafe"
    expect play("madrid", [dunes.packet(0), dunes.packet(0, "rival")]) == "OK new=1 disputed=1"
    expect ask("ERASED dunes") == "ERR unsafe"
    expect ask(trust_line("dunes", 0, dunes.packet(0))) == "OK"
    for _ in 0..2 { expect ask("ERASED dunes") == "OK" }
    expect ask("ERASABLE") == "OK 0"

    // Neither a repeat of its entry nor a late rival brings it back.
    catalog(dunes, packets: 1)
    since = checkpoint()
    expect play("canberra", [dunes.packet(0, "late")]) == "OK disputed=1"
    expect since.was_logged("disputed packets, first from instrument 1 at time 100")
    expect ask("RETRY dunes") == "ERR erased"
    cut_power_and_restart()
    expect ask("STATUS dunes") == "OK dunes erased priority=1 packets=1 missing=0"
    expect ask("FETCH dunes from=0") == fetched([(0, dunes.packet(0))])
  })
}

test "a dispute about an erased observation is logged, even after another in its playback" {
  with_server(() => {
    storm = Recording("storm", 2, 200)
    catalog(dunes, packets: 1)
    catalog(storm, packets: 1)
    expect play("madrid", [dunes.packet(0), storm.packet(0)]) == "OK new=2"
    expect ask("ERASED storm") == "OK"

    since = checkpoint()
    rivals = [dunes.packet(0, "rival"), storm.packet(0, "rival")]
    expect play("canberra", rivals) == "OK disputed=2"
    expect since.was_logged("disputed packets, first from instrument 2 at time 200")
  })
}

test "when a rival arrives as the team erases, the reply says which came first" {
  with_server(() => {
    catalog(dunes, packets: 1)
    expect play("madrid", dunes.packets([0])) == "OK new=1"
    (reply, receipt) = simulate(
      only: [],
      () => tasks.all(() => ask("ERASED dunes"), () => play("madrid", [dunes.packet(0, "rival")])),
    )
    expect receipt == "OK disputed=1" and reply is "OK" | "ERR unsafe"
    status = if reply == "OK" { "erased" } else { "disputed" }
    expect ask("STATUS dunes") == "OK dunes {status} priority=1 packets=1 missing=0"
  })
}
