// The team's commands that make one change. A rejected command's edits are discarded.
import ./catalog { PacketNumber }
import ./damage { Health }
import ./merges
import ./observations { Name }
import ./packets { PacketId }
import ./planner
import ./protocol { Command }
import ./queries
import ./rejection { Rejection }
import ./replays { Terms }
import ./state { State }

pub fn run(edit state: State, command: Command) {
  // None of these names a version, so only withdrawing an entry ends its disputes.
  claim every name: Name {
    every number: PacketNumber {
      if (old state).disputes(name, number) {
        state.disputes(name, number) or command == :withdraw(name)
      }
    }
  }

  match command {
    :set_priority(name, priority) =>
      state.edit_observation(name, observation => { observation.priority = priority })
    :withdraw(name) => state.withdraw(name)
    :trust(name) => state.edit_observation(name, observation => observation.trust())
    :retry(name) => state.edit_observation(name, observation => observation.retry())
  }
}

// Returns true if the choice puts a neighbor in dispute.
pub fn choose_version(edit state: State, name: Name, number: PacketNumber, id: PacketId) -> Bool {
  // A choice is only judged by a finished merge.
  claim succeeds
    == ((old state).allows_choice(name, number, id) and not (old state).is_merging(name))
  claim if succeeds or fails Rejection.undisputed { (old state).has_counted_archive(name) }
  claim if fails { identical(state, old state) }

  merges.check_finished(state, name)
  state.trust_version(name, number, id)
}

pub fn record_erasure(edit state: State, name: Name, health: Health) {
  // **Damage.** Once it has been met, ERASED only succeeds for what's already erased.
  claim if health is :damaged {
    succeeds == ((old state).observations.row(name) is some(it) and it.is_erased)
  }

  claim state.keeps_counts_and_disputes_of(old state)

  state.edit_observation(name, observation => {
    if health is :damaged and not observation.is_erased { fail Rejection.unsafe }
    observation.mark_erased()
  })
}

// Returns the reply. The list is made and saved in one change, so no other can take its packets.
pub fn book(edit state: State, contact: Name, terms: Terms) -> Text {
  // **Booking.** A new contact gets PLAN's list and reply, and a repeat changes nothing.
  claim if succeeds and (old state).contacts.open.row(contact) is none {
    planned = planner.plan_contact(old state, terms)
    result == queries.replay_list(old state, planned)
      and state.contacts.adds_to((old state).contacts, contact, terms, planned)
  } else {
    identical(state, old state)
  }

  claim if (old state).contacts.open.row(contact) is some(known) {
    succeeds == (known == terms)
  } else {
    succeeds == (old state).contacts.has_room_for(planner.plan_contact(old state, terms))
  }

  if state.contacts.open.get(contact) is some(known) {
    if known != terms { fail Rejection.exists }
    return queries.contact_list(state, contact)
  }

  planned = planner.plan_contact(state, terms)
  reply = queries.replay_list(state, planned)
  state.contacts.book(contact, terms, planned)
  reply
}

// Returns the reply.
pub fn close(edit state: State, contact: Name) -> Text {
  if not state.contacts.open.has(contact) { fail Rejection.missing }
  reply = "OK {queries.describe_contact(state, contact)}"
  state.contacts.close(contact)
  reply
}
