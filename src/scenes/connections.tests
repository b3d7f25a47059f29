// Signing in, keeping the roles apart (rule 6 in NOTES.md), and when a connection is closed.
import server/scenarios { write_bytes }
import ../samples { a, dunes }
import ./helpers { ask, catalog, play, send, trust_line, with_server }

with scenarios

test "a rejected query is told why" {
  with_server(() => {
    expect ask("STATUS nothing") == "ERR missing"
    expect ask("HOLES nothing") == "ERR missing"
    expect ask("STATUS {"x".repeat(64)}") == "ERR missing"
    expect ask("STATUS {"x".repeat(65)}") == "ERR bad"
    expect ask("HOLES") == "ERR args"
    expect ask("PLAN budget=5") == "ERR args"
    expect ask("PLAN budget=-1 overhead=0") == "ERR bad"
    expect ask("PLAN budget=1 overhead=99999999999999999999") == "ERR bad"
    expect ask("ERASABLE now") == "ERR args"
  })
}

test "a line that isn't a command closes the connection, and the lines after it aren't run" {
  with_server(() => {
    reply = write_bytes("bo", "HELLO\n{dunes.entry(5)}\n", 1s)
    expect reply.bytes() == "ERR unknown\n" and reply.is_closed()
    catalog(dunes, packets: 6)
  })
}

test "a line may end in CR LF and have extra spaces, but its command has to be in capitals" {
  with_server(() => {
    lines = "{a.entry(4, priority: 1)}\r\n  STATUS   a  \r\nlist\r\nWITHDRAW a\r\n"
    reply = write_bytes("bo", lines, 1s)
    expect reply.bytes() == "OK\nOK a incomplete priority=1 packets=4 missing=4\nERR unknown\n"
    expect reply.is_closed()
    expect ask("HOLES a") == "OK 1\nmissing 0 4"
  })
}

test "a connection is closed after an hour's silence" {
  with_server(() => {
    scenarios.wait(59m)
    expect ask("ERASABLE") == "OK 0"
    expect not ["bo", "madrid"].any(name => write_bytes(name, "", 1s).is_closed())

    scenarios.wait(2m)
    expect ask("ERASABLE") == "OK 0"
    expect ["bo", "madrid"].all(name => write_bytes(name, "", 1s).is_closed())
  })
}

test "a second server on the same data exits with 3, and the first goes on" {
  with_server(() => {
    catalog(a, packets: 4, priority: 1)
    second = scenarios.run_command("--listen 127.0.0.1:8091")
    expect second.exit_code == 3
    expect not second.stdout.contains("listening") and not second.stderr.contains("listening")
    expect ask("HOLES a") == "OK 1\nmissing 0 4"
  })
}

test "a line that's too long is refused" {
  with_server(() => { expect ask("CATALOG {"a".repeat(5_000)}") == "ERR long" })
}

test "a client that doesn't begin with a good token for its role is turned away" {
  with_server(() => {
    greeting = each(
      "ERASABLE",
      "LOGIN team wrong-0123456789abcdef",
      "LOGIN team madrid-0123456789abcdef",
      "LOGIN station ann-0123456789abcdef",
      "LOGIN admin ann-0123456789abcdef",
    )
    reply = write_bytes("stranger", "{greeting}\n{dunes.entry(5)}\n", 1s)
    expect reply.bytes() == "ERR denied\n" and reply.is_closed()
    catalog(dunes, packets: 6)
  })
}

test "neither a station nor a stranger can make any of the team's requests" {
  with_server(() => {
    catalog(dunes, packets: 1)
    expect play("madrid", [dunes.packet(0), dunes.packet(0, "rival")]) == "OK new=1 disputed=1"
    request = each(
      "LIST",
      "ERASABLE",
      "PLAN budget=1000 overhead=0",
      "STATUS dunes",
      "HOLES dunes",
      "FETCH dunes from=0",
      "VERSIONS dunes packet=0",
      "SET dunes priority=9",
      "ERASED dunes",
      "WITHDRAW dunes",
      "TRUST dunes",
      trust_line("dunes", 0, dunes.packet(0)),
      "RETRY dunes",
      "BOOK mon budget=1000 overhead=0",
      "CONTACT mon",
      "CONTACTS",
      "CLOSE mon",
    )
    for (client, refusal) in [("madrid", "ERR unknown\n"), ("stranger", "ERR denied\n")] {
      reply = write_bytes(client, "{request}\n", 1s)
      expect reply.bytes() == refusal and reply.is_closed()
    }

    expect ask("LIST") == "OK 1\ndunes disputed priority=1 packets=1 missing=0"
  })
}

test "a stranger can't deliver packets" {
  with_server(() => {
    expect play("stranger", [dunes.packet(0)]) == "ERR denied"
    expect play("madrid", [dunes.packet(0)]) == "OK unmatched=1"
  })
}

test "a station can't change the catalog, and the team can't deliver packets" {
  with_server(() => {
    expect send("madrid", dunes.entry(5)) == "ERR unknown"
    catalog(dunes, packets: 6)
    expect play("bo", [dunes.packet(0)]) == "ERR unknown"
    expect play("canberra", [dunes.packet(0)]) == "OK new=1"
  })
}
