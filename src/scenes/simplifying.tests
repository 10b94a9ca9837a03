// Simplifying a diagram, to hand it back or to calculate from it.
import json
import tasks
import server/scenarios
import ../diagram { Crossing }
import ../main { with_server }
import ../model
import ../samples
import ./client {
  compare, crossings_in, field, jones, jones_of_9_10, list_handles, number, plus, resume, send,
  send_and_keep_resuming, simplified_first, simplify,
}

with scenarios

const one_circle = `{"status":"simplified","id":"knot","crossings":[],"circles":1,"components":1}`

// Resumes a call with no time until it ends, and returns its last reply. It has to simplify down to
// `left` crossings, and only then calculate.
fn simplify_then_calculate(request: Str, left: Int) -> Text {
  var totals = List<Int>(), has_calculated = false
  reply = send_and_keep_resuming(simplified_first(request), paused => {
    is_simplifying = paused.contains("simplifying")
    expect list_handles().contains("simplifying") == is_simplifying
    if is_simplifying {
      expect not has_calculated and number(paused, "crossings_done") == 0
      totals.push(number(paused, "crossings_total"))
    } else {
      expect number(paused, "crossings_total") == left
      has_calculated = true
    }
  })

  expect has_calculated and not totals.is_empty() and (totals + [left]).reversed().is_sorted()
  reply
}

test "a simplified diagram can be sent back" {
  set_time_limit(120s)
  (crossings, sizes, polynomial): (List<Crossing>, (Int, Int, Int), Str) = each(
    (copy samples.tangled_trefoil, (3, 0, 1), "t + t^3 - t^4"),
    (copy samples.hard_unknot, (0, 1, 1), "1"),
    ([], (0, 1, 1), "1"),
    (copy samples.overlapping_rings, (0, 2, 2), "-t^(-1/2) - t^(1/2)"),
    (copy samples.hopf_link_and_ring, (2, 1, 3), "1 + t + t^2 + t^3"),
    (samples.torus_knot(9, 10), (80, 0, 1), jones_of_9_10),
  )
  with_server(() => {
    reply = send("a", simplify("knot", json.encode(crossings)))
    (code, circles) = (crossings_in(reply), number(reply, "circles"))
    expect (code.size, circles, number(reply, "components")) == sizes
    expect field(reply, "status") == "simplified" and model.has_rising_labels(code)

    again = send("a", plus(jones("knot", json.encode(code)), "\"circles\":{circles}"))
    expect (field(again, "jones"), number(again, "components")) == (polynomial, sizes.2)
  })
}

test "a simplified link only compares equal if its circles are sent too" {
  with_server(() => {
    request = compare(
      samples.hopf_link_and_ring,
      crossings_in(send("a", simplify("link", json.encode(samples.hopf_link_and_ring)))),
    )
    expect field(send("a", plus(request, `"right_circles":1`)), "verdict") == "inconclusive"
    expect field(send("a", request), "verdict") == "different"
  })
}

test "the Borromean rings keep their crossings, and the circles that are sent with them" {
  rings = "[[9,2,10,1],[11,3,12,4],[2,5,3,6],[4,8,1,7],[8,12,5,9],[6,11,7,10]]"
  with_server(() => {
    reply = send("a", simplify("rings", rings))
    expect (number(reply, "circles"), number(reply, "components")) == (0, 3)
    expect model.strands(crossings_in(reply)).map(labels => labels.sorted()).sorted()
      == [[1, 2, 3, 4], [5, 6, 7, 8], [9, 10, 11, 12]]

    more = send("a", plus(simplify("rings", rings), `"circles":2`))
    expect (number(more, "circles"), number(more, "components")) == (2, 5)
    expect field(send("a", simplify("cut", "[[1,2,3,4]]")), "reason") == "loose_strand"
  })
}

test "simplifying first changes a reply only by adding the crossings that are left, and a name" {
  (crossings, added): (List<Crossing>, Str) = each(
    (copy samples.tangled_trefoil, `"crossings_left":3,"knot":"3_1"`),
    (copy samples.hard_unknot, `"crossings_left":0,"knot":"0_1"`),
    (copy samples.hopf_link_and_ring, `"crossings_left":2`),
    (samples.torus_knot(8, 1), `"crossings_left":0,"knot":"0_1"`),
    (samples.disguised_torus_knot(3, 1, rounds: 2) + [[90, 90, 91, 91]], `"crossings_left":0`),
    ([], `"crossings_left":0,"knot":"0_1"`),
  )
  with_server(() => {
    request = jones("knot", json.encode(crossings))
    plain = send("a", request)
    expect not plain.contains("crossings_left")
    expect send("a", plus(request, `"simplify":false`)) == plain

    // They need no time, either.
    expect send("a", simplified_first(jones("knot", json.encode(crossings), time_ms: 0)))
      == plain.replace("}", ",{added}}")
    for (first, second) in [
      (crossings, List<Crossing>()),
      (copy samples.tangled_trefoil, crossings),
    ] {
      expect send("a", simplified_first(compare(first, second, time_ms: 0)))
        == send("a", compare(first, second))
    }
  })
}

test "a simplification that runs out of time says so, and goes on from any connection" {
  set_time_limit(120s)
  knot = json.encode(samples.disguised_torus_knot(16, 1, rounds: 166))
  with_server(() => {
    expect send("a", simplify("knot", knot)).trim() == one_circle

    first = send("a", simplify("knot", knot, time_ms: 0))
    counts = "\"crossings_done\":0,\"crossings_total\":{number(first, "crossings_total")}"
    expect first.contains(counts + `,"progress_saved":true,"simplifying":true}`)
    expect list_handles().contains(counts + `,"simplifying":true}`)
    expect 0 < number(first, "crossings_total") <= 4_995

    expect send("b", resume("knot", field(first, "handle"))).trim() == one_circle
    expect list_handles().contains(`"state":"finished","bytes":1024}`)
  })
}

test "a simplification that's resumed again and again gives the same labels" {
  set_time_limit(120s)
  knot = json.encode(samples.disguised_torus_knot(9, 10, rounds: each(30, 300)))
  with_server(() => {
    var remaining = List<Int>()
    reply = send_and_keep_resuming(simplify("knot", knot, time_ms: 0), paused => {
      remaining.push(number(paused, "crossings_total"))
    })

    expect reply == send("a", simplify("knot", knot))
    expect not remaining.is_empty() and remaining.reversed().is_sorted()
  })
}

test "a call that simplifies first gives the same reply, however often it's paused" {
  set_time_limit(120s)
  knot = json.encode(samples.disguised_torus_knot(9, 10, rounds: 30))
  with_server(() => {
    whole = send("a", simplified_first(jones("knot", knot)))
    expect (field(whole, "jones"), number(whole, "crossings_left")) == (jones_of_9_10, 80)
    expect simplify_then_calculate(jones("knot", knot, time_ms: 0), left: 80) == whole
  })
}

test "a comparison simplifies both sides before it calculates either" {
  set_time_limit(120s)
  (plain, disguised) = (samples.torus_knot(6, 7), samples.disguised_torus_knot(6, 7, rounds: 200))
  (left, right) = each((plain, disguised), (disguised, plain), (disguised, disguised))
  with_server(() => {
    expect simplify_then_calculate(compare(left, right, time_ms: 0), left: 70)
      == send("a", compare(plain, plain))
  })
}

test "clients that resume the same simplifications at once all get the same replies" {
  set_time_limit(120s)
  knot = json.encode(samples.disguised_torus_knot(4, 5, rounds: 100))
  with_server(() => {
    requests = [
      simplify("knot", knot, time_ms: 0),
      simplified_first(jones("knot", knot, time_ms: 0)),
    ]
    expected = requests.map(request => send("a", request.replace(`"time_ms":0,`, "")))
    held = requests.map(request => field(send("a", request), "handle"))
    simulate(only: [], () => tasks.each_index(4, n => {
      _ = send("client {n}", resume("knot", held[n % 2], time_ms: 0))
      expect send("client {n}", resume("knot", held[n % 2])) == expected[n % 2]
    }))
  })
}
