// Starts the real main on a simulated network and clock. The scenes that use it are in scenes/.
import json
import tasks
import server/scenarios { checkpoint, minute, send_sigterm, wait, write_bytes_until }
import ./samples
import ./scenes/client {
  compare, exchange, field, jones, paused_handle, plus, resume, send, simplified_first, simplify,
  torus_knot, trefoil,
}

with scenarios

pub fn with_server(scenario: fn()) {
  scenarios.run(main, settings: ["--listen", "127.0.0.1:8090"], scenario)
}

pub fn with_little_memory(megabytes: Int = 16, scenario: fn()) {
  scenarios.run(
    main,
    settings: ["--listen", "127.0.0.1:8090", "--memory-mb", "{megabytes}"],
    scenario,
  )
}

test "a trivial diagram overtakes the slow ones before it" {
  with_server(() => {
    replies = exchange("a", jones("slow", torus_knot(9, 10)).repeat(3) + jones("quick", trefoil), 4)
    expect replies.map(reply => field(reply, "id")) == ["quick", "slow", "slow", "slow"]
  })
}

test "more calls than may be open at once each get one reply" {
  set_time_limit(120s)
  with_server(() => {
    ids = List.filled_by(1_100, n => n.zero_pad(4))
    replies = exchange("a", ids.map(id => jones(id, "[]")).join(""), ids.size)
    expect replies.map(reply => field(reply, "id")).sorted() == ids
  })
}

test "clients whose calls overfill the room for them wait their turns, and none is refused" {
  set_time_limit(120s)
  with_little_memory(256, () => tasks.each_index(3, n => {
    ids = List.filled_by(300, at => at.zero_pad(3))
    replies = exchange("client {n}", ids.map(id => jones(id, trefoil)).join(""), ids.size)
    expect replies.map(reply => field(reply, "id")).sorted() == ids
    expect replies.all(reply => field(reply, "status") == "done")
  }))
}

// Each call has a reply of 20 KB, so a few are more than the network holds. The text `after` them
// is sent before anything is read, too.
fn send_unread(ids: [Text], after: Str = "") {
  calls = ids.map(id => plus(jones(id, "[]"), `"circles":200`)).join("")
  expect write_bytes_until("a", calls + after, 0s, _ => true).bytes().is_empty()
}

type CallCount = Int where 1 <= it <= 20
type Minutes = Int where 0 <= it <= 59

test "a client gets every reply, whenever in the hour it reads them" (
  calls: CallCount,
  has_bad_line: Bool,
  silence: Minutes,
) {
  set_time_limit(120s)
  with_server(() => {
    ids = List.filled_by(calls, n => n.zero_pad(2))
    send_unread(ids, after: if has_bad_line { "hello\n" } else { "" })
    wait(minute * silence, jumps: 5)
    received = send("a", "")
    replies = received.lines().filter(reply => reply.contains(`"status":"done"`))
    expect replies.map(reply => field(reply, "id")).sorted() == ids
  })
}

test "a client that has read nothing for an hour is dropped" {
  with_server(() => {
    send_unread(List.filled_by(20, n => "{n}"))
    wait(minute * 62, jumps: 100)
    reply = write_bytes_until("a", "", 10s, _ => false)
    expect reply.is_closed() and reply.bytes().count(byte => byte == '\n') < 20
  })
}

test "a shutdown doesn't wait long for a client that isn't reading" {
  with_server(() => {
    send_unread(List.filled_by(20, n => "{n}"))
    wait(minute)
    since = checkpoint()
    send_sigterm()
    expect since.exit_codes() == [0]
    expect checkpoint().at - since.at <= 4_000
  })
}

test "clients that call at once each get their own replies" {
  with_server(() => {
    diagrams = [
      (copy trefoil, "t + t^3 - t^4"),
      ("[]", "1"),
      (json.encode(samples.left_hopf_link), "-t^(-5/2) - t^(-1/2)"),
    ]
    simulate(only: [], () => tasks.each_index(3, n => {
      (crossings, polynomial) = diagrams[n]
      replies = exchange("client {n}", jones("same id", crossings).repeat(2), 2)
      expect replies.map(reply => field(reply, "jones")) == [polynomial, polynomial]
    }))
  })
}

test "a bad request that has an id is refused by that id" {
  with_server(() => {
    for crossings in ["[[1,2,3]]", "[[1,1,2,2,3]]", "[[1,1,2,2.5]]", "null", "[],\"typo\":1"] {
      reply = send("a", jones("bad", crossings))
      expect (field(reply, "id"), field(reply, "reason")) == ("bad", "bad_request")
    }
  })
}

test "a line without an id closes the connection, once the calls before it are answered" {
  with_server(() => {
    text = jones("early", torus_knot(6, 7)) + "hello\n" + jones("late", trefoil)
    reply = write_bytes_until("a", text, 10s, _ => false)
    [answer, refusal] =
      reply.bytes().utf8_lossy().lines().sorted() else panic("there should be two replies")
    expect field(refusal, "reason") == "bad_request"
    expect (field(answer, "id"), field(answer, "status")) == ("early", "done")
    expect reply.is_closed()
  })
}

test "a line that's too long is refused, and closes the connection" {
  with_server(() => {
    reply = write_bytes_until("a", jones("long", " ".repeat(1 << 20) + trefoil), 10s, _ => false)
    expect field(reply.bytes().utf8_lossy(), "message") == "a line is over 1048576 bytes"
    expect reply.is_closed()
  })
}

test "a line of any allowed size is read, in pieces or whole, and so is the next" {
  set_time_limit(120s)
  request = jones("3_1", trefoil).trim()
  size = each(4_095, 4_096, 4_097, 8_192, 1 << 20)
  line = request.pad_start(size) + each("\n", "\r\n")
  with_server(() => {
    whole = send("a", request + "\n").trim()
    expect exchange("a", line + request + "\n", 2).map(reply => reply == whole) == [true, true]
    expect send("a", line[..line.size - 1]) == ""
    expect send("a", "\n").trim() == whole
    expect field(exchange("a", request.pad_start((1 << 20) + 1) + "\n", 1)[0], "reason")
      == "bad_request"
  })
}

test "long lines wait for those that have stalled to be dropped, and short ones don't" {
  set_time_limit(120s)
  with_little_memory(256, () => {
    long = jones("3_1", trefoil).pad_start(10_000)
    for n in 0..4 { expect send("staller {n}", long[..9_000]) == "" }

    expect send("a", long) == ""
    expect field(send("b", jones("3_1", trefoil)), "status") == "done"
    wait(minute)
    expect field(send("a", ""), "status") == "done"
    expect field(send("staller 0", ""), "reason") == "idle"
  })
}

test "blank lines are skipped, and a request may come in pieces" {
  with_server(() => {
    request = jones("3_1", trefoil)
    expect send("a", "\r\n \n" + request[..20]) == ""
    expect field(send("a", request[20..]), "status") == "done"
  })
}

test "a connection is closed after ten idle minutes, and not before" {
  with_server(() => {
    for _ in 0..2 {
      expect field(send("a", jones("3_1", trefoil)), "status") == "done"
      wait(minute * 9, jumps: 5)
    }

    wait(minute * 2, jumps: 5)
    expect field(send("a", ""), "reason") == "idle"
  })
}

test "a shutdown doesn't wait for an idle client" {
  with_server(() => {
    _ = send("a", jones("3_1", trefoil))
    since = checkpoint()
    send_sigterm()
    expect since.exit_codes() == [0]
    expect checkpoint().at - since.at < 1000
  })
}

test "only jones and compare take the simplify field, and only as true or false" {
  with_server(() => {
    for request in [
      plus(jones("bad", trefoil), `"simplify":"yes"`),
      plus(jones("bad", trefoil), `"simplify":null`),
      plus(compare([], []), `"simplify":1`),
      simplified_first(simplify("bad", trefoil)),
      simplified_first(resume("bad", paused_handle(torus_knot(7, 8)))),
    ] {
      expect field(send("a", request), "reason") == "bad_request"
    }
  })
}
