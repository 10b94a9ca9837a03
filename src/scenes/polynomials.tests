// Polynomials, comparisons, and the refusal of diagrams that have neither.
import json
import server/scenarios
import ../diagram { Crossing }
import ../main { with_server }
import ../samples
import ./client { compare, field, jones, plus, send, simplify, trefoil }

with scenarios

test "a diagram gets its polynomial" {
  with_server(() => {
    expect send("a", jones("3_1", trefoil)).trim()
      == `{"status":"done","id":"3_1","jones":"t + t^3 - t^4","terms":[[1,"1"],[3,"1"],[4,"-1"]],"components":1,"twists_removed":0}`
    expect send("a", jones("two loops", "[[1,1,2,2],[3,4,4,3]]")).trim()
      == `{"status":"done","id":"two loops","jones":"-t^(-1/2) - t^(1/2)","terms":[[-0.5,"-1"],[0.5,"-1"]],"components":2,"twists_removed":2}`
  })
}

// The polynomial of 71 separate loops is (-t^(-1/2) - t^(1/2))^70.
test "labels may be any signed 64-bit integers, and no larger" {
  low = "-9223372036854775808"
  with_server(() => {
    [largest, beyond] = ["9223372036854775807", "9223372036854775808"].map(high => {
      send("a", jones("3_1", "[[{low},5,{high},4],[3,{low},4,6],[5,3,6,{high}]]"))
    }) else panic("there are two")

    expect field(largest, "jones") == "t + t^3 - t^4"
    expect (field(beyond, "id"), field(beyond, "reason")) == ("3_1", "bad_request")
  })
}

test "a coefficient beyond 64 bits has all its digits, wherever a reply gives it" {
  loops: List<Crossing> = List.filled_by(71, n => [2 * n, 2 * n, 2 * n + 1, 2 * n + 1])
  middle = " + 109069992321755544170*t^-1 + 112186277816662845432 + 109069992321755544170*t + "
  with_server(() => {
    reply = send("a", jones("loops", json.encode(loops)))
    expect field(reply, "jones").contains(middle)
    expect reply.contains(`[-1,"109069992321755544170"],[0,"112186277816662845432"]`)
    expect field(send("a", compare(loops, [])), "left") == field(reply, "jones")
    expect field(send("a", compare([], loops)), "right") == field(reply, "jones")
  })
}

test "circles count as components, and in the polynomial" {
  with_server(() => {
    expect send("a", plus(jones("two", "[]"), `"circles":2`)).trim()
      == `{"status":"done","id":"two","jones":"-t^(-1/2) - t^(1/2)","terms":[[-0.5,"-1"],[0.5,"-1"]],"components":2,"twists_removed":0}`
    var reply = send("a", plus(jones("three", json.encode(samples.right_hopf_link)), `"circles":1`))
    expect field(reply, "jones") == "1 + t + t^2 + t^3" and reply.contains(`"components":3`)

    reply = send("a", plus(compare([], samples.right_hopf_link), `"left_circles":2`))
    expect (field(reply, "left"), field(reply, "right"))
      == ("-t^(-1/2) - t^(1/2)", "-t^(1/2) - t^(5/2)")
    reply = send("a", plus(compare([], samples.right_hopf_link), `"right_circles":1`))
    expect (field(reply, "left"), field(reply, "right")) == ("1", "1 + t + t^2 + t^3")
  })
}

test "equal polynomials are inconclusive, for different knots and for the same one" {
  with_server(() => {
    reply = send("a", compare(samples.cinquefoil, samples.knot_10_132))
    expect field(reply, "left") == field(reply, "right")
    expect field(reply, "verdict") == "inconclusive"
    expect field(reply, "message") == "the polynomials are equal, but the knots may still differ"
    expect field(send("a", compare([], [])), "verdict") == "inconclusive"
  })
}

test "different polynomials tell a trefoil from its mirror image" {
  with_server(() => {
    expect send("a", compare(samples.right_trefoil, samples.left_trefoil)).trim()
      == `{"status":"compared","id":"pair","verdict":"different","message":"the polynomials differ, so the knots do","left":"t + t^3 - t^4","right":"-t^-4 + t^-3 + t^-1"}`
  })
}

test "a diagram with a loose strand is refused, and the connection goes on" {
  with_server(() => {
    expect send("a", jones("cut", "[[1,5,2,4],[3,1,4,6],[5,3,6,7]]")).trim()
      == `{"status":"refused","id":"cut","reason":"loose_strand","message":"crossings: strand 2 has only one end"}`
    expect field(send("a", jones("whole", trefoil)), "status") == "done"
  })
}

test "too many circles are a bad request, even with a loose strand" {
  with_server(() => {
    request = jones("cut", "[[1,1,2,3]]")
    expect field(send("a", plus(request, `"circles":4999`)), "reason") == "loose_strand"
    expect field(send("a", plus(request, `"circles":5000`)), "reason") == "bad_request"
  })
}

test "a refusal says which diagram is flawed, and how" {
  with_server(() => {
    flawed: List<(List<Crossing>, Text, Text)> = [
      ([[1, 1, 2, 3]], "loose_strand", "strand 2 has only one end"),
      ([[1, 1, 1, 1]], "overused_label", "strand 1 has more than two ends"),
      (
        [[1, 5, 2, 4], [4, 6, 3, 1], [5, 3, 6, 2]],
        "conflicting_directions",
        "strand 3 runs both ways",
      ),
      ([[1, 2, 1, 2]], "not_planar", "the diagram can't be drawn in the plane"),
    ]
    for (crossings, reason, problem) in flawed {
      expect field(send("a", compare(crossings, [])), "message") == "left: {problem}"
      expect field(send("a", compare([], crossings)), "message") == "right: {problem}"
      expect field(send("a", jones("one", json.encode(crossings))), "reason") == reason
      expect send("a", simplify("one", json.encode(crossings)))
        == send("a", jones("one", json.encode(crossings)))
    }
  })
}
