// How lines are read, and what becomes of those that aren't good requests.
import server/scenarios { minute, wait, write_bytes_until }
import ../main { with_little_memory, with_server }
import ./client {
  compare, exchange, field, jones, paused_handle, plus, resume, send, simplified_first, simplify,
  torus_knot, trefoil,
}

with scenarios

test "blank lines are skipped, and a request may come in pieces" {
  with_server(() => {
    request = jones("3_1", trefoil)
    expect send("a", "\r\n \n" + request[..20]) == ""
    expect field(send("a", request[20..]), "status") == "done"
  })
}

test "a line of any allowed size is read, in pieces or whole, and so is the next" {
  set_time_limit(120s)
  request = jones("3_1", trefoil).trim()
  size = each(4_095, 4_096, 4_097, 8_192, 1 << 20)
  line = request.pad_start(size) + each("\n", "\r\n")
  with_server(() => {
    whole = send("a", request + "\n").trim()
    expect exchange("a", line + request + "\n", 2).map(reply => reply == whole) == [true, true]
    expect send("a", line[..line.size - 1]) == ""
    expect send("a", "\n").trim() == whole
    expect field(exchange("a", request.pad_start((1 << 20) + 1) + "\n", 1)[0], "reason")
      == "bad_request"
  })
}

test "a line that's too long is refused, and closes the connection" {
  with_server(() => {
    reply = write_bytes_until("a", jones("long", " ".repeat(1 << 20) + trefoil), 10s, _ => false)
    expect field(reply.bytes().utf8_lossy(), "message") == "a line is over 1048576 bytes"
    expect reply.is_closed()
  })
}

test "long lines wait for those that have stalled to be dropped, and short ones don't" {
  set_time_limit(120s)
  with_little_memory(256, () => {
    long = jones("3_1", trefoil).pad_start(10_000)
    for n in 0..4 { expect send("staller {n}", long[..9_000]) == "" }

    expect send("a", long) == ""
    expect field(send("b", jones("3_1", trefoil)), "status") == "done"
    wait(minute)
    expect field(send("a", ""), "status") == "done"
    expect field(send("staller 0", ""), "reason") == "idle"
  })
}

test "a bad request that has an id is refused by that id" {
  with_server(() => {
    for crossings in ["[[1,2,3]]", "[[1,1,2,2,3]]", "[[1,1,2,2.5]]", "null", "[],\"typo\":1"] {
      reply = send("a", jones("bad", crossings))
      expect (field(reply, "id"), field(reply, "reason")) == ("bad", "bad_request")
    }
  })
}

test "an unknown op is refused by its id, and the connection goes on" {
  with_server(() => {
    refusal = send("a", `{"op":"alexander","id":"a"}` + "\n")
    expect (field(refusal, "id"), field(refusal, "reason")) == ("a", "bad_request")

    reply = send("a", jones("0_1", "[]"))
    expect (field(reply, "status"), field(reply, "jones")) == ("done", "1")
  })
}

test "only jones and compare take the simplify field, and only as true or false" {
  with_server(() => {
    for request in [
      plus(jones("bad", trefoil), `"simplify":"yes"`),
      plus(jones("bad", trefoil), `"simplify":null`),
      plus(compare([], []), `"simplify":1`),
      simplified_first(simplify("bad", trefoil)),
      simplified_first(resume("bad", paused_handle(torus_knot(7, 8)))),
    ] {
      expect field(send("a", request), "reason") == "bad_request"
    }
  })
}

test "an id of 200 bytes comes back unchanged, and a longer one closes the connection" {
  id = "é".repeat(100)
  with_server(() => {
    expect field(send("a", jones(id, trefoil)), "id") == id

    reply = write_bytes_until("a", jones(id + "é", trefoil), 10s, _ => false)
    expect reply.bytes().starts_with(`{"status":"refused","reason":"bad_request",`)
    expect not reply.bytes().contains(`"id":`) and reply.is_closed()
  })
}

test "a line without an id closes the connection, once the calls before it are answered" {
  with_server(() => {
    text = jones("early", torus_knot(6, 7)) + "hello\n" + jones("late", trefoil)
    reply = write_bytes_until("a", text, 10s, _ => false)
    [answer, refusal] =
      reply.bytes().utf8_lossy().lines().sorted() else panic("there should be two replies")
    expect field(refusal, "reason") == "bad_request"
    expect (field(answer, "id"), field(answer, "status")) == ("early", "done")
    expect reply.is_closed()
  })
}
