fn time_ms_of(line: Str) -> Int? {
  match parse_request(line) catch _ { return none } {
    :jones(call) => call.time_ms
    :compare(call) => call.time_ms
    :resume(call) => call.time_ms
    :forget(_) | :handles(_) => panic("it has no time limit")
  }
}

test "a call has ten seconds unless it says otherwise, and at most a day" {
  call = each(
    `{"op":"jones","id":"a","crossings":[]`,
    `{"op":"compare","id":"a","left":[],"right":[]`,
    `{"op":"resume","id":"a","handle":"h"`,
  )
  expect time_ms_of(call + "}") == 10_000
  expect time_ms_of(call + `,"time_ms":0}`) == 0
  expect time_ms_of(call + `,"time_ms":86400000}`) == 86_400_000
  expect time_ms_of(call + `,"time_ms":86400001}`) is none
  expect time_ms_of(call + `,"time_ms":-1}`) is none
}

test "an id may have 200 bytes" {
  id = "x".repeat(200)
  expect parse_request("\{\"op\":\"forget\",\"id\":\"{id}\",\"handle\":\"h\"}").id() == id
  expect parse_request("\{\"op\":\"forget\",\"id\":\"{id}x\",\"handle\":\"h\"}") fails Refusal {
    id: none,
    reason: :bad_request,
    ..,
  }
}
