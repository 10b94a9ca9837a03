// Calculations that outgrow their share of memory, and handles that fill theirs.
import json
import server/scenarios
import ../main { with_little_memory }
import ../samples
import ./client {
  exchange, field, is_paused, jones, paused_handle, resume, send, send_and_keep_resuming,
  simplified_first, simplify, torus_knot,
}

with scenarios

// Returns the first reply that isn't `paused`, or gives up after a hundred.
fn resume_to_the_end(handle: Str) -> Text {
  send_and_keep_resuming(resume("knot", handle, time_ms: 0), max_resumes: 99, _ => {})
}

test "a calculation that outgrows its memory is refused, and others go on" {
  with_little_memory(() => {
    expect field(send("a", jones("wide", torus_knot(11, 12))), "reason") == "too_large"
    expect field(send("a", resume("wide", paused_handle(torus_knot(11, 12)))), "reason")
      == "too_large"
    expect field(send("a", jones("narrow", torus_knot(7, 8))), "status") == "done"
  })
}

test "a refused calculation stays refused, and gives up its room" {
  set_time_limit(120s)
  with_little_memory(1, () => {
    for _ in 0..2 {
      handle = paused_handle(torus_knot(8, 9))
      expect field(resume_to_the_end(handle), "reason") == "too_large"
      expect field(send("a", resume("knot", handle, time_ms: 0)), "status") == "refused"
    }

    expect field(resume_to_the_end(paused_handle(torus_knot(7, 8))), "status") == "done"
  })
}

// Each of these knots needs just a little more than its share of memory, and only for a moment.
test "pauses don't decide whether a calculation is too large" {
  set_time_limit(120s)
  (megabytes, turns, pauses) = each((19, 12, 50), (16, 10, 1_000))
  with_little_memory(megabytes, () => {
    knot = torus_knot(9, turns)
    var reply =
      send_and_keep_resuming(jones("knot", knot, time_ms: 0), max_resumes: pauses - 1, _ => {})
    if is_paused(reply) { reply = send("a", resume("knot", field(reply, "handle"))) }

    expect reply == send("a", jones("knot", knot))
  })
}

test "whether a call is too large depends on the work that it really needs" {
  set_time_limit(120s)
  wide = json.encode(samples.disguised_torus_knot(16, 1, rounds: 20))
  huge = json.encode(samples.disguised_torus_knot(16, 1, rounds: 166))
  with_little_memory(1, () => {
    expect field(send("a", jones("knot", wide)), "reason") == "too_large"
    expect field(send("a", simplified_first(jones("knot", wide))), "jones") == "1"
    expect field(send("a", simplified_first(jones("knot", torus_knot(8, 9)))), "reason")
      == "too_large"

    // Just holding this one takes more than its share.
    expect field(send("a", simplify("knot", huge, each(0, 10_000))), "reason") == "too_large"
  })
}

test "when paused work fills its memory, replies say so, and the handles still give right answers" {
  set_time_limit(120s)
  with_little_memory(() => {
    knot = torus_knot(8, 9)
    whole = send("a", jones("knot", knot))
    first = paused_handle(knot)

    // Long diagrams have long plans, so these fill the table.
    crowd = exchange("a", jones("long", torus_knot(2, 2_001), time_ms: 0).repeat(44), 44)
    expect crowd.any(reply => reply.contains(`"reason":"busy"`))
    expect crowd.all(reply => reply.contains(`"reason":"busy"`) or reply.contains(`"handle"`))

    expect any _ in 0..20 {
      send("a", resume("knot", first, time_ms: 0)).contains(`"progress_saved":false`)
    }

    expect send("a", resume("knot", first)) == whole
  })
}
