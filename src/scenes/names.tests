// Which replies name their knot.
import json
import server/scenarios
import ../main { with_server }
import ../samples
import ./client {
  braid, compare, field, jones, number, plus, resume, send, simplified_first, simplify, trefoil,
}

with scenarios

fn has_name(reply: Str) -> Bool { reply.contains(`"knot":`) }

test "a small knot is named, and told from its mirror image" {
  with_server(() => {
    for (crossings, name) in [
      (copy trefoil, "3_1"),
      (json.encode(samples.left_trefoil), "m3_1"),
      (json.encode(samples.figure_eight), "4_1"),
      (json.encode(samples.cinquefoil), "m5_1"),
    ] {
      expect field(send("a", simplified_first(jones("small", crossings))), "knot") == name
    }
  })
}

test "links, larger knots and a knot that only shares a small one's polynomial have no name" {
  with_server(() => {
    for request in [
      jones("7_1", braid([1, 1, 1, 1, 1, 1, 1])),
      jones("granny", braid([1, 1, 1, 2, 2, 2])),
      jones("hopf", braid([1, 1])),
      plus(jones("two circles", "[]"), `"circles":2`),
      plus(jones("3_1 and a circle", braid([1, 1, 1])), `"circles":1`),
      jones("10_132", json.encode(samples.knot_10_132)),
    ] {
      reply = send("a", simplified_first(request))
      expect field(reply, "status") == "done" and not has_name(reply)
    }
  })
}

test "only a jones call that simplifies first names its knot" {
  (code, crossings) = (braid([1, 1, 1]), samples.torus_knot(2, 3))
  with_server(() => {
    for (request, status) in [
      (jones("3_1", code), "done"),
      (plus(jones("3_1", code), `"simplify":false`), "done"),
      (simplify("3_1", code), "simplified"),
    ] {
      reply = send("a", request)
      expect field(reply, "status") == status and not has_name(reply)
    }

    reply = send("a", simplified_first(compare(crossings, crossings)))
    expect field(reply, "verdict") == "inconclusive" and not has_name(reply)
  })
}

test "a call that's resumed gets the same name, however often it's asked for" {
  set_time_limit(120s)
  word = samples.sigmas([1, 1]) + samples.sigmas(List.filled_by(15, at => at + 1))
  crossings = samples.disguised(word, samples.weave(16, rounds: 166))
  expect crossings.size == 4_997
  with_server(() => {
    whole = send("a", simplified_first(jones("huge", json.encode(crossings))))
    expect (field(whole, "knot"), number(whole, "crossings_left")) == ("3_1", 3)

    first = send("a", simplified_first(jones("huge", json.encode(crossings), time_ms: 0)))
    expect field(first, "status") == "paused" and not has_name(first)
    for _ in 0..2 {
      expect send("b", resume("huge", field(first, "handle"))) == whole
    }
  })
}
