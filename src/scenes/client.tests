// What the scenes use to speak to the server: requests, ways to send them, and parts of replies.
import json
import server/scenarios { write_bytes, write_bytes_until }
import ../diagram { Crossing }
import ../samples

pub const trefoil = "[[1,5,2,4],[3,1,4,6],[5,3,6,2]]"
pub const jones_of_9_10 = "t^36 + t^38 + t^40 + t^42 + t^44 - t^47 - t^49 - t^51 - t^53"

pub fn torus_knot(strands: Size, turns: Size) -> Text {
  json.encode(samples.torus_knot(strands, turns))
}

pub fn braid(generators: [Int]) -> Text {
  json.encode(samples.braid_closure(samples.sigmas(generators)))
}

pub fn jones(id: Str, crossings: Str, time_ms: Int = 10_000) -> Text {
  "\{\"op\":\"jones\",\"id\":\"{id}\",\"time_ms\":{time_ms},\"crossings\":{crossings}}\n"
}

pub fn compare(left: [Crossing], right: [Crossing], time_ms: Int = 10_000) -> Text {
  "\{\"op\":\"compare\",\"id\":\"pair\",\"time_ms\":{time_ms},\"left\":{json.encode(copy left)},\"right\":{json.encode(copy right)}}\n"
}

pub fn simplify(id: Str, crossings: Str, time_ms: Int = 10_000) -> Text {
  "\{\"op\":\"simplify\",\"id\":\"{id}\",\"time_ms\":{time_ms},\"crossings\":{crossings}}\n"
}

pub fn resume(id: Str, handle: Str, time_ms: Int = 10_000) -> Text {
  "\{\"op\":\"resume\",\"id\":\"{id}\",\"time_ms\":{time_ms},\"handle\":\"{handle}\"}\n"
}

pub fn forget(handle: Str) -> Text {
  "\{\"op\":\"forget\",\"id\":\"gone\",\"handle\":\"{handle}\"}\n"
}

// Adds fields to a request.
pub fn plus(request: Str, fields: Str) -> Text { "\{{fields},{request[1..]}" }

pub fn simplified_first(request: Str) -> Text { plus(request, `"simplify":true`) }

pub fn field(reply: Str, name: Str) -> Text { json.parse(reply).at(name).text() }

pub fn number(reply: Str, name: Str) -> Int { json.parse(reply).at(name).int() }

pub fn crossings_in(reply: Str) -> List<Crossing> {
  json.parse(reply).at("crossings").decode<List<Crossing>>()
}

pub fn is_paused(reply: Str) -> Bool { field(reply, "status") == "paused" }

pub fn is_progress_saved(reply: Str) -> Bool { json.parse(reply).at("progress_saved").bool() }

// Sends text on the named connection, which stays open, and returns what arrives within a second.
pub fn send(connection: Str, text: Str) -> Text {
  write_bytes(connection, text, 1s).bytes().utf8_lossy()
}

// Sends text, and returns the next `count` replies.
pub fn exchange(connection: Str, text: Str, count: Int) -> List<Text> {
  reply = write_bytes_until(
    connection,
    text,
    20s,
    so_far => so_far.bytes().count(byte => byte == '\n') >= count,
  )
  reply.bytes().utf8_lossy().lines().map(line => copy line)
}

pub fn list_handles(connection: Str = "a") -> Text {
  send(connection, `{"op":"handles","id":"all"}` + "\n").trim()
}

// Work takes no time here, so the only calls that expire are those that are given none.
pub fn paused_handle(crossings: Str) -> Text {
  field(send("a", jones("first", crossings, time_ms: 0)), "handle")
}

// Sends the request, and resumes it with no time until it ends or has been resumed `max_resumes`
// times. Returns the last reply, and passes each one before that to `at_pause`.
pub fn send_and_keep_resuming(request: Str, max_resumes: Int? = none, at_pause: fn(Str)) -> Text {
  var reply = send("a", request), resumes = 0
  while is_paused(reply) and resumes != max_resumes {
    at_pause(reply)
    reply = send("a", resume(field(reply, "id"), field(reply, "handle"), time_ms: 0))
    resumes += 1
  }

  reply
}
