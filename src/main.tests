// Starts the real main on a simulated network and clock. The scenes that use it are in scenes/.
import json
import tasks
import server/scenarios { checkpoint, close, hour, minute, send_sigterm, wait, write_bytes_until }
import ./job
import ./samples
import ./solving { to_the_end }
import ./scenes/client {
  compare, exchange, field, forget, is_paused, is_progress_saved, jones, jones_of_9_10,
  list_handles, number, paused_handle, plus, resume, send, send_and_keep_resuming, simplified_first,
  simplify, torus_knot, trefoil,
}

with scenarios

pub fn with_server(scenario: fn()) {
  scenarios.run(main, settings: ["--listen", "127.0.0.1:8090"], scenario)
}

pub fn with_little_memory(megabytes: Int = 16, scenario: fn()) {
  scenarios.run(
    main,
    settings: ["--listen", "127.0.0.1:8090", "--memory-mb", "{megabytes}"],
    scenario,
  )
}

// Returns the first reply that isn't `paused`, or gives up after a hundred.
fn resume_to_the_end(handle: Str) -> Text {
  send_and_keep_resuming(resume("knot", handle, time_ms: 0), max_resumes: 99, _ => {})
}

test "a trivial diagram overtakes the slow ones before it" {
  with_server(() => {
    replies = exchange("a", jones("slow", torus_knot(9, 10)).repeat(3) + jones("quick", trefoil), 4)
    expect replies.map(reply => field(reply, "id")) == ["quick", "slow", "slow", "slow"]
  })
}

test "more calls than may be open at once each get one reply" {
  set_time_limit(120s)
  with_server(() => {
    ids = List.filled_by(1_100, n => n.zero_pad(4))
    replies = exchange("a", ids.map(id => jones(id, "[]")).join(""), ids.size)
    expect replies.map(reply => field(reply, "id")).sorted() == ids
  })
}

test "clients whose calls overfill the room for them wait their turns, and none is refused" {
  set_time_limit(120s)
  with_little_memory(256, () => tasks.each_index(3, n => {
    ids = List.filled_by(300, at => at.zero_pad(3))
    replies = exchange("client {n}", ids.map(id => jones(id, trefoil)).join(""), ids.size)
    expect replies.map(reply => field(reply, "id")).sorted() == ids
    expect replies.all(reply => field(reply, "status") == "done")
  }))
}

// Each call has a reply of 20 KB, so a few are more than the network holds. The text `after` them
// is sent before anything is read, too.
fn send_unread(ids: [Text], after: Str = "") {
  calls = ids.map(id => plus(jones(id, "[]"), `"circles":200`)).join("")
  expect write_bytes_until("a", calls + after, 0s, _ => true).bytes().is_empty()
}

type CallCount = Int where 1 <= it <= 20
type Minutes = Int where 0 <= it <= 59

test "a client gets every reply, whenever in the hour it reads them" (
  calls: CallCount,
  has_bad_line: Bool,
  silence: Minutes,
) {
  set_time_limit(120s)
  with_server(() => {
    ids = List.filled_by(calls, n => n.zero_pad(2))
    send_unread(ids, after: if has_bad_line { "hello\n" } else { "" })
    wait(minute * silence, jumps: 5)
    received = send("a", "")
    replies = received.lines().filter(reply => reply.contains(`"status":"done"`))
    expect replies.map(reply => field(reply, "id")).sorted() == ids
  })
}

test "a client that has read nothing for an hour is dropped" {
  with_server(() => {
    send_unread(List.filled_by(20, n => "{n}"))
    wait(minute * 62, jumps: 100)
    reply = write_bytes_until("a", "", 10s, _ => false)
    expect reply.is_closed() and reply.bytes().count(byte => byte == '\n') < 20
  })
}

test "a shutdown doesn't wait long for a client that isn't reading" {
  with_server(() => {
    send_unread(List.filled_by(20, n => "{n}"))
    wait(minute)
    since = checkpoint()
    send_sigterm()
    expect since.exit_codes() == [0]
    expect checkpoint().at - since.at <= 4_000
  })
}

test "clients that call at once each get their own replies" {
  with_server(() => {
    diagrams = [
      (copy trefoil, "t + t^3 - t^4"),
      ("[]", "1"),
      (json.encode(samples.left_hopf_link), "-t^(-5/2) - t^(-1/2)"),
    ]
    simulate(only: [], () => tasks.each_index(3, n => {
      (crossings, polynomial) = diagrams[n]
      replies = exchange("client {n}", jones("same id", crossings).repeat(2), 2)
      expect replies.map(reply => field(reply, "jones")) == [polynomial, polynomial]
    }))
  })
}

test "a call that is resumed again and again gives the uninterrupted polynomial" {
  with_server(() => {
    whole = send("a", jones("knot", torus_knot(7, 8)))
    var progress = List<Int>(), held = Set<Text>()
    reply = send_and_keep_resuming(jones("knot", torus_knot(7, 8), time_ms: 0), paused => {
      expect is_progress_saved(paused) and number(paused, "crossings_total") == 48
      progress.push(number(paused, "crossings_done"))
      held.add(field(paused, "handle"))
    })

    expect reply == whole and held.size == 1
    expect progress.size > 10 and progress.is_sorted() and progress.any(done => done > 40)
  })
}

test "a handle works on another connection, and again if its result was lost" {
  with_server(() => {
    whole = send("a", jones("knot", torus_knot(7, 8)))
    handle = paused_handle(torus_knot(7, 8))
    close("a")
    expect send("b", resume("knot", handle)) == whole
    expect send("b", resume("knot", handle, time_ms: 0)) == whole
  })
}

test "a comparison can be resumed" {
  with_server(() => {
    (left, right) = (samples.torus_knot(6, 7), samples.torus_knot(7, 6))
    handle = field(send("a", compare(left, right, time_ms: 0)), "handle")
    reply = send("a", resume("pair", handle))
    expect reply == send("a", compare(left, right))
    expect field(reply, "verdict") == "inconclusive"
  })
}

test "a comparison that's given no time gets further with each call, whichever side is slow" {
  (quick, slow) = (copy samples.right_trefoil, samples.torus_knot(7, 8))
  (left, right) = each((quick, slow), (slow, quick))
  with_server(() => {
    var progress = List<Int>()
    reply = send_and_keep_resuming(compare(left, right, time_ms: 0), max_resumes: 200, paused => {
      expect is_progress_saved(paused) and number(paused, "crossings_total") == 3 + 48
      progress.push(number(paused, "crossings_done"))
    })

    expect reply == send("a", compare(left, right))
    expect progress.size > 10 and progress.is_sorted() and progress.any(done => done > 40)
  })
}

test "clients that resume the same handles at once all get the right polynomials" {
  set_time_limit(120s)
  with_server(() => {
    knots = [torus_knot(6, 7), torus_knot(5, 12)]
    expected = knots.map(knot => send("a", jones("knot", knot)))
    held = knots.map(knot => paused_handle(knot))
    simulate(only: [], () => tasks.each_index(4, n => {
      _ = send("client {n}", resume("knot", held[n % 2], time_ms: 0))
      expect send("client {n}", resume("knot", held[n % 2])) == expected[n % 2]
    }))
  })
}

test "a handle that's forgotten while it's being resumed stays forgotten" {
  with_server(() => {
    whole = send("a", jones("knot", torus_knot(5, 6)))
    handle = paused_handle(torus_knot(5, 6))
    requests = [resume("knot", handle), resume("knot", handle), forget(handle)]
    replies = simulate(only: [], () => tasks.map_index(3, n => send("client {n}", requests[n])))
    for reply in replies[..2] {
      expect reply == whole or field(reply, "reason") == "unknown_handle"
    }

    expect field(replies[2], "status") == "forgotten"
    expect field(send("a", resume("knot", handle)), "reason") == "unknown_handle"
  })
}

test "a call with no time still refuses a loose strand, and finishes a trivial knot" {
  with_server(() => {
    expect field(send("a", jones("cut", "[[1,1,2,3]]", time_ms: 0)), "reason") == "loose_strand"
    expect field(send("a", jones("3_1", trefoil, time_ms: 0)), "status") == "done"
    expect field(send("a", jones("3_1", trefoil, time_ms: -1)), "reason") == "bad_request"
  })
}

test "a handle ends when it's forgotten, or left unused for three days" {
  with_server(() => {
    [forgotten, unused, used] =
      List.filled_by(3, _ => paused_handle(torus_knot(7, 8))) else panic("there are three")
    expect field(send("a", forget(forgotten)), "status") == "forgotten"
    expect field(send("a", forget(forgotten)), "reason") == "unknown_handle"
    expect field(send("a", resume("knot", forgotten)), "reason") == "unknown_handle"

    wait(hour * 71)
    expect field(send("b", resume("knot", used, time_ms: 0)), "status") == "paused"
    wait(hour * 2)
    expect field(send("c", resume("knot", unused)), "reason") == "unknown_handle"
    expect field(send("c", resume("knot", used)), "status") == "done"
  })
}

test "a handle that was lost can be found, and is listed as it was last saved" {
  with_server(() => {
    nothing = `{"status":"listed","id":"all","count":0,"handles":[]}`
    expect list_handles() == nothing
    first = send("a", jones("a", torus_knot(9, 10), time_ms: 0))
    (handle, done) = (field(first, "handle"), number(first, "crossings_done"))
    close("a")

    work = job.for_jones(samples.torus_knot(9, 10)).advanced(128 << 10)
    start = `{"status":"listed","id":"all","count":1,"handles":[{"handle":"`
      + handle
      + `","first_id":"a",`
    expect list_handles("b")
      == start
        + "\"state\":\"paused\",\"bytes\":{work.bytes()},\"crossings_done\":{done},\"crossings_total\":80}]}"

    expect field(send("b", resume("b", handle)), "jones") == jones_of_9_10
    expect list_handles("b")
      == start + "\"state\":\"finished\",\"bytes\":{work.advanced(to_the_end).bytes()}}]}"

    _ = send("b", forget(handle))
    expect list_handles("b") == nothing
    refusal = send("b", `{"op":"handles","id":"all","time_ms":5}` + "\n")
    expect (field(refusal, "id"), field(refusal, "reason")) == ("all", "bad_request")
  })
}

test "listing a handle doesn't keep it from expiring" {
  with_server(() => {
    handle = paused_handle(torus_knot(7, 8))
    wait(hour * 71)
    expect list_handles("b").contains(handle)
    wait(hour * 2)
    expect not list_handles("c").contains(handle)
  })
}

test "a calculation that outgrows its memory is refused, and others go on" {
  with_little_memory(() => {
    expect field(send("a", jones("wide", torus_knot(11, 12))), "reason") == "too_large"
    expect field(send("a", resume("wide", paused_handle(torus_knot(11, 12)))), "reason")
      == "too_large"
    expect field(send("a", jones("narrow", torus_knot(7, 8))), "status") == "done"
  })
}

test "a refused calculation stays refused, and gives up its room" {
  set_time_limit(120s)
  with_little_memory(1, () => {
    for _ in 0..2 {
      handle = paused_handle(torus_knot(8, 9))
      expect field(resume_to_the_end(handle), "reason") == "too_large"
      expect field(send("a", resume("knot", handle, time_ms: 0)), "status") == "refused"
    }

    expect field(resume_to_the_end(paused_handle(torus_knot(7, 8))), "status") == "done"
  })
}

// With 1 MB, the first knot fits and the second doesn't.
table Knot | strands: Size | ending: Str {
  narrow   | 6             | "finished"
  wide     | 8             | "too_large"
}

type Action =
  | start(Knot)
  | resume_briefly(u8)
  | resume_fully(u8)
  | resume_both_ways(u8)
  | forget(u8)

type Actions = List<Action> where it.size <= 10
data Held { handle: Text, knot: Knot, state: Text = "paused" }

fn state_in(reply: Str) -> Text {
  match field(reply, "status") {
    "done" => "finished"
    "refused" => field(reply, "reason")
    else => field(reply, "status")
  }
}

fn act(edit all: List<Held>, action: Action) {
  (which, times): (u8, List<Int>) = match action {
    :start(knot) => {
      reply = send("a", jones("first", torus_knot(knot.strands, 9), time_ms: 0))
      if state_in(reply) == "paused" {
        return all.push(Held { handle: field(reply, "handle"), knot })
      }

      expect state_in(reply) == "busy" and all.count(held => held.state == "paused") >= 3
      return
    }
    :resume_briefly(which) => (which, [0])
    :resume_fully(which) => (which, [10_000])
    :resume_both_ways(which) => (which, [10_000, 0])
    :forget(which) => {
      if not all.is_empty() {
        _ = send("a", forget(all.remove(Size(which) % all.size).handle))
      }

      return
    }
  }

  if all.is_empty() { return }
  edit held = all[Size(which) % all.size]
  requests = times.map(time_ms => resume("knot", held.handle, time_ms)).join("")
  for reply in exchange("a", requests, times.size) {
    state = state_in(reply)
    expect state == held.state or state == held.knot.ending
    held.state = state
  }

  expect held.state == held.knot.ending or times == [0]
}

test "a handle that has ended stays so, is listed so, and holds little" (actions: Actions) {
  set_time_limit(120s)
  with_little_memory(1, () => {
    var all = List<Held>()
    for action in [Action.start(:wide), :start(:narrow)] + actions {
      act(edit all, action)
      listing = json.parse(list_handles())
      expect listing.at("count").int() == all.size
      for entry in listing.at("handles").items() {
        state = entry.at("state").text()
        expect all.any(held => held.handle == entry.at("handle").text() and held.state == state)
        expect state == "paused" or entry.at("bytes").int() < 4_000
      }
    }
  })
}

// Each of these knots needs just a little more than its share of memory, and only for a moment.
test "pauses don't decide whether a calculation is too large" {
  set_time_limit(120s)
  (megabytes, turns, pauses) = each((19, 12, 50), (16, 10, 1_000))
  with_little_memory(megabytes, () => {
    knot = torus_knot(9, turns)
    var reply =
      send_and_keep_resuming(jones("knot", knot, time_ms: 0), max_resumes: pauses - 1, _ => {})
    if is_paused(reply) { reply = send("a", resume("knot", field(reply, "handle"))) }

    expect reply == send("a", jones("knot", knot))
  })
}

test "when paused work fills its memory, replies say so, and the handles still give right answers" {
  set_time_limit(120s)
  with_little_memory(() => {
    knot = torus_knot(8, 9)
    whole = send("a", jones("knot", knot))
    first = paused_handle(knot)

    // Long diagrams have long plans, so these fill the table.
    crowd = exchange("a", jones("long", torus_knot(2, 2_001), time_ms: 0).repeat(44), 44)
    expect crowd.any(reply => reply.contains(`"reason":"busy"`))
    expect crowd.all(reply => reply.contains(`"reason":"busy"`) or reply.contains(`"handle"`))

    expect any _ in 0..20 {
      send("a", resume("knot", first, time_ms: 0)).contains(`"progress_saved":false`)
    }

    expect send("a", resume("knot", first)) == whole
  })
}

test "a bad request that has an id is refused by that id" {
  with_server(() => {
    for crossings in ["[[1,2,3]]", "[[1,1,2,2,3]]", "[[1,1,2,2.5]]", "null", "[],\"typo\":1"] {
      reply = send("a", jones("bad", crossings))
      expect (field(reply, "id"), field(reply, "reason")) == ("bad", "bad_request")
    }
  })
}

test "a line without an id closes the connection, once the calls before it are answered" {
  with_server(() => {
    text = jones("early", torus_knot(6, 7)) + "hello\n" + jones("late", trefoil)
    reply = write_bytes_until("a", text, 10s, _ => false)
    [answer, refusal] =
      reply.bytes().utf8_lossy().lines().sorted() else panic("there should be two replies")
    expect field(refusal, "reason") == "bad_request"
    expect (field(answer, "id"), field(answer, "status")) == ("early", "done")
    expect reply.is_closed()
  })
}

test "a line that's too long is refused, and closes the connection" {
  with_server(() => {
    reply = write_bytes_until("a", jones("long", " ".repeat(1 << 20) + trefoil), 10s, _ => false)
    expect field(reply.bytes().utf8_lossy(), "message") == "a line is over 1048576 bytes"
    expect reply.is_closed()
  })
}

test "a line of any allowed size is read, in pieces or whole, and so is the next" {
  set_time_limit(120s)
  request = jones("3_1", trefoil).trim()
  size = each(4_095, 4_096, 4_097, 8_192, 1 << 20)
  line = request.pad_start(size) + each("\n", "\r\n")
  with_server(() => {
    whole = send("a", request + "\n").trim()
    expect exchange("a", line + request + "\n", 2).map(reply => reply == whole) == [true, true]
    expect send("a", line[..line.size - 1]) == ""
    expect send("a", "\n").trim() == whole
    expect field(exchange("a", request.pad_start((1 << 20) + 1) + "\n", 1)[0], "reason")
      == "bad_request"
  })
}

test "long lines wait for those that have stalled to be dropped, and short ones don't" {
  set_time_limit(120s)
  with_little_memory(256, () => {
    long = jones("3_1", trefoil).pad_start(10_000)
    for n in 0..4 { expect send("staller {n}", long[..9_000]) == "" }

    expect send("a", long) == ""
    expect field(send("b", jones("3_1", trefoil)), "status") == "done"
    wait(minute)
    expect field(send("a", ""), "status") == "done"
    expect field(send("staller 0", ""), "reason") == "idle"
  })
}

test "blank lines are skipped, and a request may come in pieces" {
  with_server(() => {
    request = jones("3_1", trefoil)
    expect send("a", "\r\n \n" + request[..20]) == ""
    expect field(send("a", request[20..]), "status") == "done"
  })
}

test "a connection is closed after ten idle minutes, and not before" {
  with_server(() => {
    for _ in 0..2 {
      expect field(send("a", jones("3_1", trefoil)), "status") == "done"
      wait(minute * 9, jumps: 5)
    }

    wait(minute * 2, jumps: 5)
    expect field(send("a", ""), "reason") == "idle"
  })
}

test "a shutdown doesn't wait for an idle client" {
  with_server(() => {
    _ = send("a", jones("3_1", trefoil))
    since = checkpoint()
    send_sigterm()
    expect since.exit_codes() == [0]
    expect checkpoint().at - since.at < 1000
  })
}

test "only jones and compare take the simplify field, and only as true or false" {
  with_server(() => {
    for request in [
      plus(jones("bad", trefoil), `"simplify":"yes"`),
      plus(jones("bad", trefoil), `"simplify":null`),
      plus(compare([], []), `"simplify":1`),
      simplified_first(simplify("bad", trefoil)),
      simplified_first(resume("bad", paused_handle(torus_knot(7, 8)))),
    ] {
      expect field(send("a", request), "reason") == "bad_request"
    }
  })
}

test "whether a call is too large depends on the work that it really needs" {
  set_time_limit(120s)
  wide = json.encode(samples.disguised_torus_knot(16, 1, rounds: 20))
  huge = json.encode(samples.disguised_torus_knot(16, 1, rounds: 166))
  with_little_memory(1, () => {
    expect field(send("a", jones("knot", wide)), "reason") == "too_large"
    expect field(send("a", simplified_first(jones("knot", wide))), "jones") == "1"
    expect field(send("a", simplified_first(jones("knot", torus_knot(8, 9)))), "reason")
      == "too_large"

    // Just holding this one takes more than its share.
    expect field(send("a", simplify("knot", huge, each(0, 10_000))), "reason") == "too_large"
  })
}
