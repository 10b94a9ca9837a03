// Many calls and clients at once, clients that go quiet, and shutting down.
import json
import tasks
import server/scenarios { checkpoint, minute, send_sigterm, wait, write_bytes_until }
import ../main { with_little_memory, with_server }
import ../samples
import ./client { exchange, field, jones, plus, send, torus_knot, trefoil }

with scenarios

type CallCount = Int where 1 <= it <= 20
type Minutes = Int where 0 <= it <= 59

// Each call has a reply of 20 KB, so a few are more than the network holds. The text `after` them
// is sent before anything is read, too.
fn send_unread(ids: [Text], after: Str = "") {
  calls = ids.map(id => plus(jones(id, "[]"), `"circles":200`)).join("")
  expect write_bytes_until("a", calls + after, 0s, _ => true).bytes().is_empty()
}

test "a trivial diagram overtakes the slow ones before it" {
  with_server(() => {
    replies = exchange("a", jones("slow", torus_knot(9, 10)).repeat(3) + jones("quick", trefoil), 4)
    expect replies.map(reply => field(reply, "id")) == ["quick", "slow", "slow", "slow"]
  })
}

test "clients that call at once each get their own replies" {
  with_server(() => {
    diagrams = [
      (copy trefoil, "t + t^3 - t^4"),
      ("[]", "1"),
      (json.encode(samples.left_hopf_link), "-t^(-5/2) - t^(-1/2)"),
    ]
    simulate(only: [], () => tasks.each_index(3, n => {
      (crossings, polynomial) = diagrams[n]
      replies = exchange("client {n}", jones("same id", crossings).repeat(2), 2)
      expect replies.map(reply => field(reply, "jones")) == [polynomial, polynomial]
    }))
  })
}

test "more calls than may be open at once each get one reply" {
  set_time_limit(120s)
  with_server(() => {
    ids = List.filled_by(1_100, n => n.zero_pad(4))
    replies = exchange("a", ids.map(id => jones(id, "[]")).join(""), ids.size)
    expect replies.map(reply => field(reply, "id")).sorted() == ids
  })
}

test "clients whose calls overfill the room for them wait their turns, and none is refused" {
  set_time_limit(120s)
  with_little_memory(256, () => tasks.each_index(3, n => {
    ids = List.filled_by(300, at => at.zero_pad(3))
    replies = exchange("client {n}", ids.map(id => jones(id, trefoil)).join(""), ids.size)
    expect replies.map(reply => field(reply, "id")).sorted() == ids
    expect replies.all(reply => field(reply, "status") == "done")
  }))
}

test "one connection too many is refused as busy, while all the others are in use" {
  set_time_limit(120s)
  with_little_memory(256, () => {
    tasks.each_index(1_024, n => {
      expect field(send("client {n}", jones("0_1", "[]")), "status") == "done"
    })

    refusal = write_bytes_until("one more", "", 3s, _ => false)
    expect refusal.bytes().starts_with(`{"status":"refused","reason":"busy",`)
    expect not refusal.bytes().contains(`"id":`) and refusal.is_closed()
  })
}

test "a client gets every reply, whenever in the hour it reads them" (
  calls: CallCount,
  has_bad_line: Bool,
  silence: Minutes,
) {
  set_time_limit(120s)
  with_server(() => {
    ids = List.filled_by(calls, n => n.zero_pad(2))
    send_unread(ids, after: if has_bad_line { "hello\n" } else { "" })
    wait(minute * silence, jumps: 5)
    received = send("a", "")
    replies = received.lines().filter(reply => reply.contains(`"status":"done"`))
    expect replies.map(reply => field(reply, "id")).sorted() == ids
  })
}

test "a client that has read nothing for an hour is dropped" {
  with_server(() => {
    send_unread(List.filled_by(20, n => "{n}"))
    wait(minute * 62, jumps: 100)
    reply = write_bytes_until("a", "", 10s, _ => false)
    expect reply.is_closed() and reply.bytes().count(byte => byte == '\n') < 20
  })
}

test "a connection is closed after ten idle minutes, and not before" {
  with_server(() => {
    for _ in 0..2 {
      expect field(send("a", jones("3_1", trefoil)), "status") == "done"
      wait(minute * 9, jumps: 5)
    }

    wait(minute * 2, jumps: 5)
    expect field(send("a", ""), "reason") == "idle"
  })
}

test "a shutdown doesn't wait for an idle client" {
  with_server(() => {
    _ = send("a", jones("3_1", trefoil))
    since = checkpoint()
    send_sigterm()
    expect since.exit_codes() == [0]
    expect checkpoint().at - since.at < 1000
  })
}

test "a shutdown doesn't wait long for a client that isn't reading" {
  with_server(() => {
    send_unread(List.filled_by(20, n => "{n}"))
    wait(minute)
    since = checkpoint()
    send_sigterm()
    expect since.exit_codes() == [0]
    expect checkpoint().at - since.at <= 4_000
  })
}
