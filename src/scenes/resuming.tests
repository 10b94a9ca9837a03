// Pausing and resuming calls, and how long their handles last.
import tasks
import server/scenarios { close, hour, wait }
import ../job
import ../main { with_server }
import ../samples
import ../solving { to_the_end }
import ./client {
  braid, compare, field, forget, is_paused, is_progress_saved, jones, jones_of_9_10, list_handles,
  number, paused_handle, resume, send, send_and_keep_resuming, torus_knot, trefoil,
}

with scenarios

test "a call with no time still refuses a loose strand, and finishes a trivial knot" {
  with_server(() => {
    expect field(send("a", jones("cut", "[[1,1,2,3]]", time_ms: 0)), "reason") == "loose_strand"
    expect field(send("a", jones("3_1", trefoil, time_ms: 0)), "status") == "done"
    expect field(send("a", jones("3_1", trefoil, time_ms: -1)), "reason") == "bad_request"
  })
}

test "a call that is resumed again and again gives the uninterrupted polynomial" {
  with_server(() => {
    whole = send("a", jones("knot", torus_knot(7, 8)))
    var progress = List<Int>(), held = Set<Text>()
    reply = send_and_keep_resuming(jones("knot", torus_knot(7, 8), time_ms: 0), paused => {
      expect is_progress_saved(paused) and number(paused, "crossings_total") == 48
      progress.push(number(paused, "crossings_done"))
      held.add(field(paused, "handle"))
    })

    expect reply == whole and held.size == 1
    expect progress.size > 10 and progress.is_sorted() and progress.any(done => done > 40)
  })
}

test "twists are left out of a paused call's crossings, and counted once it's done" {
  set_time_limit(120s)
  knot = braid(List.filled_by(80, at => at % 8 + 1) + [9, 10, 11])
  with_server(() => {
    first = send("a", jones("knot", knot, time_ms: 0))
    expect is_paused(first) and number(first, "crossings_total") == 80

    reply = send("a", resume("knot", field(first, "handle")))
    expect (field(reply, "jones"), number(reply, "twists_removed")) == (jones_of_9_10, 3)
  })
}

test "a handle works on another connection, and again if its result was lost" {
  with_server(() => {
    whole = send("a", jones("knot", torus_knot(7, 8)))
    handle = paused_handle(torus_knot(7, 8))
    close("a")
    expect send("b", resume("knot", handle)) == whole
    expect send("b", resume("knot", handle, time_ms: 0)) == whole
  })
}

test "a comparison can be resumed" {
  with_server(() => {
    (left, right) = (samples.torus_knot(6, 7), samples.torus_knot(7, 6))
    handle = field(send("a", compare(left, right, time_ms: 0)), "handle")
    reply = send("a", resume("pair", handle))
    expect reply == send("a", compare(left, right))
    expect field(reply, "verdict") == "inconclusive"
  })
}

test "a comparison that's given no time gets further with each call, whichever side is slow" {
  (quick, slow) = (copy samples.right_trefoil, samples.torus_knot(7, 8))
  (left, right) = each((quick, slow), (slow, quick))
  with_server(() => {
    var progress = List<Int>()
    reply = send_and_keep_resuming(compare(left, right, time_ms: 0), max_resumes: 200, paused => {
      expect is_progress_saved(paused) and number(paused, "crossings_total") == 3 + 48
      progress.push(number(paused, "crossings_done"))
    })

    expect reply == send("a", compare(left, right))
    expect progress.size > 10 and progress.is_sorted() and progress.any(done => done > 40)
  })
}

test "clients that resume the same handles at once all get the right polynomials" {
  set_time_limit(120s)
  with_server(() => {
    knots = [torus_knot(6, 7), torus_knot(5, 12)]
    expected = knots.map(knot => send("a", jones("knot", knot)))
    held = knots.map(knot => paused_handle(knot))
    simulate(only: [], () => tasks.each_index(4, n => {
      _ = send("client {n}", resume("knot", held[n % 2], time_ms: 0))
      expect send("client {n}", resume("knot", held[n % 2])) == expected[n % 2]
    }))
  })
}

test "a handle that's forgotten while it's being resumed stays forgotten" {
  with_server(() => {
    whole = send("a", jones("knot", torus_knot(5, 6)))
    handle = paused_handle(torus_knot(5, 6))
    requests = [resume("knot", handle), resume("knot", handle), forget(handle)]
    replies = simulate(only: [], () => tasks.map_index(3, n => send("client {n}", requests[n])))
    for reply in replies[..2] {
      expect reply == whole or field(reply, "reason") == "unknown_handle"
    }

    expect field(replies[2], "status") == "forgotten"
    expect field(send("a", resume("knot", handle)), "reason") == "unknown_handle"
  })
}

test "a handle ends when it's forgotten, or left unused for three days" {
  with_server(() => {
    [forgotten, unused, used] =
      List.filled_by(3, _ => paused_handle(torus_knot(7, 8))) else panic("there are three")
    expect field(send("a", forget(forgotten)), "status") == "forgotten"
    expect field(send("a", forget(forgotten)), "reason") == "unknown_handle"
    expect field(send("a", resume("knot", forgotten)), "reason") == "unknown_handle"

    wait(hour * 71)
    expect field(send("b", resume("knot", used, time_ms: 0)), "status") == "paused"
    wait(hour * 2)
    expect field(send("c", resume("knot", unused)), "reason") == "unknown_handle"
    expect field(send("c", resume("knot", used)), "status") == "done"
  })
}

test "a handle that was lost can be found, and is listed as it was last saved" {
  with_server(() => {
    nothing = `{"status":"listed","id":"all","count":0,"handles":[]}`
    expect list_handles() == nothing
    first = send("a", jones("a", torus_knot(9, 10), time_ms: 0))
    (handle, done) = (field(first, "handle"), number(first, "crossings_done"))
    close("a")

    work = job.for_jones(samples.torus_knot(9, 10)).advanced(128 << 10)
    start = `{"status":"listed","id":"all","count":1,"handles":[{"handle":"`
      + handle
      + `","first_id":"a",`
    expect list_handles("b")
      == start
        + "\"state\":\"paused\",\"bytes\":{work.bytes()},\"crossings_done\":{done},\"crossings_total\":80}]}"

    expect field(send("b", resume("b", handle)), "jones") == jones_of_9_10
    expect list_handles("b")
      == start + "\"state\":\"finished\",\"bytes\":{work.advanced(to_the_end).bytes()}}]}"

    _ = send("b", forget(handle))
    expect list_handles("b") == nothing
    refusal = send("b", `{"op":"handles","id":"all","time_ms":5}` + "\n")
    expect (field(refusal, "id"), field(refusal, "reason")) == ("all", "bad_request")
  })
}

test "listing a handle doesn't keep it from expiring" {
  with_server(() => {
    handle = paused_handle(torus_knot(7, 8))
    wait(hour * 71)
    expect list_handles("b").contains(handle)
    wait(hour * 2)
    expect not list_handles("c").contains(handle)
  })
}
