// No packet is booked twice, and a booking stands (rules 7 and 8 in NOTES.md).
import tasks
import server/scenarios
import ../samples { Recording, a, b, padding_to }
import ./helpers {
  ask, catalog, catalog_a_with_holes, cut_power_and_restart, play, send, trust_line, with_server,
}

with scenarios

const mon_list = "OK 1 cost=610\na 0 6"
const tue_list = "OK 2 cost=720\na 6 4\nb 0 3"

fn book_mon_and_tue() {
  catalog(a, packets: 10)
  catalog(b, packets: 10)
  expect ask("BOOK mon budget=610 overhead=10") == mon_list
  for request in ["PLAN", "BOOK tue"] {
    expect ask("{request} budget=720 overhead=10") == "OK 2 cost=720 booked=6\na 6 4\nb 0 3"
  }
}

test "a second contact asks for other packets, and both outlast a power failure" {
  with_server(() => {
    book_mon_and_tue()
    cut_power_and_restart()
    expect ask("CONTACT mon") == mon_list
    expect ask("CONTACT tue") == tue_list
    expect ask("CONTACTS") == """
      OK 2
      mon ranges=1 cost=610 asked=6 missing=6
      tue ranges=2 cost=720 asked=7 missing=7
      """
    expect ask("HOLES a") == "OK 3\nmissing 0 10\nbooked 0 6 mon\nbooked 6 4 tue"
  })
}

test "closing a contact frees its name, and whatever it didn't bring" {
  with_server(() => {
    book_mon_and_tue()
    expect play("madrid", a.packets([0, 1, 3, 5])) == "OK new=4"
    expect ask("CLOSE mon") == "OK mon ranges=1 cost=610 asked=6 missing=2"
    expect ask("CLOSE mon") == "ERR missing"
    expect ask("BOOK mon budget=1000 overhead=100") == "OK 2 cost=1000 booked=7\na 2 3\nb 3 5"
  })
}

test "two holes don't share a range across a booked packet, even once it has arrived" {
  with_server(() => {
    plan = "PLAN budget=5000 overhead=500"
    catalog(a, packets: 10)
    expect ask("BOOK x budget=400 overhead=0") == "OK 1 cost=400\na 0 4"
    expect ask("BOOK y budget=100 overhead=0") == "OK 1 cost=100 booked=4\na 4 1"
    expect ask("CLOSE x") == "OK x ranges=1 cost=400 asked=4 missing=4"
    expect ask(plan) == "OK 2 cost=1900 booked=1\na 0 4\na 5 5"
    expect play("madrid", [a.packet(4)]) == "OK new=1"
    expect ask(plan) == "OK 2 cost=1900\na 0 4\na 5 5"
    expect ask("CLOSE y") == "OK y ranges=1 cost=100 asked=1 missing=0"
    expect ask(plan) == "OK 1 cost=1500\na 0 10"
  })
}

test "a booking can be repeated, but nothing that happens later changes it" {
  with_server(() => {
    book_mon_and_tue()
    expect play("madrid", a.packets([6, 7])) == "OK new=2"
    expect ask("SET b priority=200") == "OK"
    expect ask("BOOK tue budget=720 overhead=10") == tue_list
    expect ask("CONTACT tue") == tue_list
    expect ask("BOOK tue budget=721 overhead=10") == "ERR exists"
    expect ask("BOOK tue budget=720 overhead=9") == "ERR exists"
    expect ask("CONTACT wed") == "ERR missing"
    expect ask("BOOK a budget=109 overhead=10") == "OK 0 cost=0 booked=11"
    expect ask("CONTACT a") == "OK 0 cost=0"
    expect ask("CONTACTS").starts_with("OK 3\na ranges=0 cost=0 asked=0 missing=0\n")
  })
}

test "a booked packet that's retried stays booked, and its observation can be erased" {
  with_server(() => {
    catalog(a, packets: 10)
    expect ask("BOOK mon budget=1010 overhead=10") == "OK 1 cost=1010\na 0 10"
    expect play("madrid", a.first_packets(10)) == "OK new=10"
    expect play("madrid", [a.packet(3, "bad")]) == "OK disputed=1"
    expect ask("HOLES a") == "OK 2\nbooked 0 10 mon\ndisputed 3 1"
    expect ask("RETRY a") == "OK"
    expect ask("PLAN budget=1000 overhead=10") == "OK 0 cost=0 booked=1"
    expect ask("HOLES a") == "OK 2\nmissing 3 1\nbooked 0 10 mon"

    expect play("madrid", [a.packet(3)]) == "OK disputed=1"
    expect ask(trust_line("a", 3, a.packet(3))) == "OK"
    expect ask("ERASED a") == "OK"
    expect ask("CLOSE mon") == "OK mon ranges=1 cost=1010 asked=10 missing=0"
  })
}

test "a hold leaves an observation's ranges booked, and withdrawing it takes them out" {
  with_server(() => {
    book_mon_and_tue()
    expect play("madrid", [a.packet(0, padding_to(200))]) == "OK disputed=1"
    expect ask("PLAN budget=5000 overhead=10") == "OK 1 cost=710 held=1 booked=13\nb 3 7"
    expect ask("CONTACT tue") == tue_list

    expect ask("WITHDRAW a") == "OK"
    expect ask(a.entry(10, size: 200)) == "OK"
    expect ask("CONTACTS") == """
      OK 2
      mon ranges=0 cost=0 asked=0 missing=0
      tue ranges=1 cost=310 asked=3 missing=3
      """
    expect ask("PLAN budget=1810 overhead=10") == "OK 1 cost=1810 booked=3\na 1 9"
    expect ask("BOOK tue budget=720 overhead=10") == "OK 1 cost=310\nb 0 3"
  })
}

test "among equals, only the unbooked holes count as missing" {
  with_server(() => {
    catalog(a, packets: 10)
    expect ask("BOOK mon budget=700 overhead=0") == "OK 1 cost=700\na 0 7"
    catalog(b, packets: 5, priority: 9)
    expect ask("PLAN budget=400 overhead=0") == "OK 2 cost=400 booked=7\na 7 3\nb 0 1"
  })
}

test "an observation's bookings aren't confused with those of one whose name begins the same" {
  with_server(() => {
    catalog(Recording("ab", 2, 10), packets: 2)
    expect ask("BOOK mon budget=900 overhead=0") == "OK 1 cost=200\nab 0 2"
    catalog(a, packets: 3)
    expect ask("BOOK tue budget=900 overhead=0") == "OK 1 cost=300 booked=2\na 0 3"
    expect ask("HOLES a") == "OK 2\nmissing 0 3\nbooked 0 3 tue"
    expect ask("WITHDRAW a") == "OK"
    expect ask("CONTACT mon") == "OK 1 cost=200\nab 0 2"
  })
}

test "three clients that book at once get different packets" {
  with_server(() => {
    catalog(a, packets: 10)
    expect send("cy", "LOGIN team bo-0123456789abcdef") == "OK bo"
    replies = simulate(
      only: [],
      () => tasks.map(
        ["ann", "bo", "cy"],
        name => send(name, "BOOK {name} budget=310 overhead=10"),
      ),
    )
    expect replies.sorted()
      == ["OK 1 cost=310\na 0 3", "OK 1 cost=310 booked=3\na 3 3", "OK 1 cost=310 booked=6\na 6 3"]
  })
}

test "a contact that's booked as its entry is withdrawn keeps none of its ranges" {
  with_server(() => {
    catalog(a, packets: 10)
    (booked, withdrawn) = simulate(
      only: [],
      () => tasks.all(() => ask("BOOK mon budget=610 overhead=10"), () => send("bo", "WITHDRAW a")),
    )
    expect withdrawn == "OK" and (booked == mon_list or booked == "OK 0 cost=0")
    expect ask("CONTACTS") == "OK 1\nmon ranges=0 cost=0 asked=0 missing=0"
  })
}

test "a thousand contacts can be open, and each can still be booked again" {
  with_server(() => {
    for i in 0..1_000 {
      expect ask("BOOK c{i} budget=100 overhead=0") == "OK 0 cost=0"
    }

    catalog(a, packets: 3)
    expect ask("BOOK extra budget=100 overhead=0") == "ERR full"
    expect ask("HOLES a") == "OK 1\nmissing 0 3"
    expect ask("BOOK c0 budget=100 overhead=0") == "OK 0 cost=0"
    expect ask("BOOK c0 budget=101 overhead=0") == "ERR exists"
    expect ask("CLOSE c0") == "OK c0 ranges=0 cost=0 asked=0 missing=0"
    expect ask("BOOK extra budget=100 overhead=0") == "OK 1 cost=100\na 0 1"
  })
}

test "a rejected request about a contact is told why" {
  with_server(() => {
    for request in [
      "BOOK mon budget=5",
      "BOOK budget=5 overhead=0",
      "CONTACT",
      "CONTACTS mon",
      "CLOSE",
    ] {
      expect ask(request) == "ERR args"
    }

    for request in [
      "BOOK a/b budget=5 overhead=0",
      "BOOK mon overhead=0 budget=5",
      "CONTACT a/b",
      "CLOSE a/b",
    ] {
      expect ask(request) == "ERR bad"
    }
  })
}

// ## Bookings with a limit

test "another contact's ranges don't count toward a limit" {
  with_server(() => {
    catalog_a_with_holes()
    expect ask("BOOK mon budget=600 overhead=10 ranges=2") == "OK 2 cost=320\na 0 1\na 6 2"
    expect ask("BOOK tue budget=600 overhead=10 ranges=2")
      == "OK 2 cost=220 booked=3\na 13 1\na 19 1"
    expect ask("CONTACTS") == """
      OK 2
      mon ranges=2 cost=320 asked=3 missing=3
      tue ranges=2 cost=220 asked=2 missing=2
      """
  })
}

test "a repeated booking needs the same limit or none, even after a restart" {
  with_server(() => {
    catalog_a_with_holes()
    (mon, tue) = ("BOOK mon budget=600 overhead=10", "BOOK tue budget=600 overhead=10")
    expect ask("{mon} ranges=2") == "OK 2 cost=320\na 0 1\na 6 2"
    expect ask(tue) == "OK 2 cost=220 booked=3\na 13 1\na 19 1"
    cut_power_and_restart()

    expect ask("{mon} ranges=2") == "OK 2 cost=320\na 0 1\na 6 2"
    expect ask("{mon} ranges=3") == "ERR exists"
    expect ask(mon) == "ERR exists"
    expect ask(tue) == "OK 2 cost=220\na 13 1\na 19 1"
    expect ask("{tue} ranges=100000") == "ERR exists"
  })
}

test "a booking with a limit can be repeated once its packets have begun to arrive" {
  with_server(() => {
    catalog_a_with_holes()
    request = "BOOK mon budget=600 overhead=10 ranges=2"
    expect ask(request) == "OK 2 cost=320\na 0 1\na 6 2"
    expect play("madrid", [a.packet(0)]) == "OK new=1"
    expect ask(request) == "OK 2 cost=320\na 0 1\na 6 2"
    expect ask("PLAN budget=600 overhead=10") == "OK 2 cost=220 booked=2\na 13 1\na 19 1"
  })
}

test "when two clients book one contact with different limits at once, only one succeeds" {
  with_server(() => {
    catalog_a_with_holes()
    request = "BOOK mon budget=600 overhead=10"
    (one, two) = simulate(
      only: [],
      () => tasks.all(() => ask("{request} ranges=1"), () => send("bo", "{request} ranges=2")),
    )
    saved = ask("CONTACT mon")
    expect (one, two) == (saved, "ERR exists") or (one, two) == ("ERR exists", saved)
    expect saved
      == if one == saved { "OK 1 cost=110\na 0 1" } else { "OK 2 cost=320\na 0 1\na 6 2" }
  })
}

// ## Failures

// A repeat writes nothing, so its reply depends on the other client's write.
test "whatever fails, a contact is saved whole if either of two clients was told its list" {
  with_server(() => {
    catalog(a, packets: 2)
    catalog(b, packets: 10)
    request = "BOOK mon budget=520 overhead=10"
    list = "OK 2 cost=520\na 0 2\nb 0 3"
    replies = simulate(() => tasks.map(["ann", "bo"], client => send(client, request)))
    cut_power_and_restart()

    confirmed = replies.filter(reply => reply.starts_with("OK"))
    saved = ask("CONTACT mon")
    expect confirmed.all(reply => reply == list)
    expect saved == list or (saved == "ERR missing" and confirmed.is_empty())
    expect ask(request) == list
  })
}

test "whatever fails, a booking with a limit is made once if it's sent again" {
  with_server(() => {
    catalog_a_with_holes()
    request = "BOOK mon budget=600 overhead=10 ranges=2"
    list = "OK 2 cost=320\na 0 1\na 6 2"
    replies = simulate(() => tasks.map(["ann", "bo"], client => send(client, request)))
    cut_power_and_restart()

    confirmed = replies.filter(reply => reply.starts_with("OK"))
    expect confirmed.all(reply => reply == list)
    expect confirmed.is_empty() or ask("CONTACT mon") == list
    expect ask(request) == list
    expect ask("CONTACTS") == "OK 1\nmon ranges=2 cost=320 asked=3 missing=3"
  })
}

test "whatever fails, a contact loses its ranges only with its CLOSE or their entry" {
  with_server(() => {
    book_mon_and_tue()
    (closed, withdrawn) =
      simulate(() => tasks.all(() => ask("CLOSE mon"), () => send("bo", "WITHDRAW b")))
    cut_power_and_restart()

    mon = ask("CONTACT mon")
    is_b_listed = ask("STATUS b") != "ERR missing"
    expect mon == "ERR missing" or (mon == mon_list and not closed.starts_with("OK"))
    expect not is_b_listed or withdrawn != "OK"
    expect ask("CONTACT tue") == if is_b_listed { tue_list } else { "OK 1 cost=410\na 6 4" }
    expect ask("HOLES a").contains("booked 0 6 mon") == (mon == mon_list)
  })
}
