// Runs the team's requests on the store. A write gets its reply only once it's safely on disk, and
// a read sees only what's on disk.
import server/rules
import server/store
import ./catalog { PacketNumber }
import ./commands
import ./damage
import ./merges
import ./observations { Name }
import ./protocol { Query, Request }
import ./queries
import ./replays { Terms }
import ./state { database }

pub fn respond(request: Request) -> Text {
  // **No observation loses its place.** A request is only run once each merge that it needs is
  // done.
  claim before queries.run(_, query) { has_waited_for(:query(query)) }
  claim before save_booking(contact, terms) { has_waited_for(:book(contact, terms)) }

  merges.finish_for(request)
  match request {
    :query(query) => answer(query)
    :command(command) => {
      database.change(rules.no_caller(), (state, _) => commands.run(edit state, command))
      "OK"
    }
    :catalog(name, priority, entry) => {
      database.change(rules.no_caller(), (state, _) => state.add_observation(name, priority, entry))
      merges.finish(name)
      "OK"
    }
    :trust_version(name, number, digest) => {
      save_choice(name, number, digest)
      "OK"
    }
    :erased(name) => {
      save_erasure(name)
      "OK"
    }
    :book(contact, terms) => save_booking(contact, terms)
    :close(contact) =>
      database.change(rules.no_caller(), (state, _) => commands.close(edit state, contact))
  }
}

spec fn has_waited_for(request: Request) -> Bool {
  last merges.awaited_by(_, request) returned names
    and every name in names { merges.finish(name) returned _ }
}

fn answer(query: Query) -> Text {
  damage.read_with_health(
    health => store.read_state(database.state(), state => queries.run(state, query, health))
  )
}

fn save_erasure(name: Name) {
  damage.change_with_health(health => {
    database.change(
      rules.no_caller(),
      (state, _) => commands.record_erasure(edit state, name, health),
    )
  })
}

fn save_booking(contact: Name, terms: Terms) -> Text {
  database.change(rules.no_caller(), (state, _) => commands.book(edit state, contact, terms))
}

fn save_choice(name: Name, number: PacketNumber, digest: [u8]) {
  // This may read a whole wrap's packets, so it's done before the change, which others wait for.
  id = store.read_state(database.state(), state => state.find_version(name, number, digest))
  database.change(rules.no_caller(), (state, _) => {
    has_disputed_neighbor = commands.choose_version(edit state, name, number, id)
    if has_disputed_neighbor {
      Log.line("{name}: a neighbor of packet {number} is disputed by the version that was chosen")
    }
  })
}
