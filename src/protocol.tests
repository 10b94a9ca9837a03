import ./samples

fn time_ms_of(line: Str) -> Int? {
  match parse_request(line) catch _ { return none } {
    :jones(call) => call.time_ms
    :compare(call) => call.time_ms
    :simplify(call) => call.time_ms
    :resume(call) => call.time_ms
    :forget(_) | :handles(_) => panic("it has no time limit")
  }
}

test "a call has ten seconds unless it says otherwise, and at most a day" {
  call = each(
    `{"op":"jones","id":"a","crossings":[]`,
    `{"op":"compare","id":"a","left":[],"right":[]`,
    `{"op":"simplify","id":"a","crossings":[]`,
    `{"op":"resume","id":"a","handle":"h"`,
  )
  expect time_ms_of(call + "}") == 10_000
  expect time_ms_of(call + `,"time_ms":0}`) == 0
  expect time_ms_of(call + `,"time_ms":86400000}`) == 86_400_000
  expect time_ms_of(call + `,"time_ms":86400001}`) is none
  expect time_ms_of(call + `,"time_ms":-1}`) is none
}

test "an id may have 200 bytes" {
  id = "x".repeat(200)
  expect parse_request("\{\"op\":\"forget\",\"id\":\"{id}\",\"handle\":\"h\"}").id() == id
  expect parse_request("\{\"op\":\"forget\",\"id\":\"{id}x\",\"handle\":\"h\"}") fails Refusal {
    id: none,
    reason: :bad_request,
    ..,
  }
}

fn is_accepted(fields: Str) -> Bool {
  _ = parse_request("\{\"id\":\"a\",{fields}}") catch refusal {
    expect refusal.id == "a" and refusal.reason is :bad_request
    return false
  }

  true
}

test "a diagram's crossings and circles add up to between 1 and 5,000" {
  (call, crossings, circles) = each(
    (`"op":"jones"`, "crossings", "circles"),
    (`"op":"simplify"`, "crossings", "circles"),
    (`"op":"compare","right":[]`, "left", "left_circles"),
    (`"op":"compare","left":[]`, "right", "right_circles"),
  )
  for (count, accepted, refused) in [
    (0, "1 2 5000", `0 -1 1.5 5001 9223372036854775807 null true "1"`),
    (3, "0 1 4997", "-1 4998 null"),
    (5_000, "0", "-1 1"),
  ] {
    start = "{call},\"{crossings}\":{json.encode(samples.torus_knot(2, count))}"
    expect is_accepted(start)
    for number in accepted.words() { expect is_accepted("{start},\"{circles}\":{number}") }
    for number in refused.words() { expect not is_accepted("{start},\"{circles}\":{number}") }
  }
}
