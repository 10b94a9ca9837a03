// Takes generated actions on handles, and compares each handle's state with what it should be.
import json
import server/scenarios
import ../main { with_little_memory }
import ./client { exchange, field, forget, jones, list_handles, resume, send, torus_knot }

with scenarios

// With 1 MB, the first knot fits and the second doesn't.
table Knot | strands: Size | ending: Str {
  narrow   | 6             | "finished"
  wide     | 8             | "too_large"
}

type Action =
  | start(Knot)
  | resume_briefly(u8)
  | resume_fully(u8)
  | resume_both_ways(u8)
  | forget(u8)

type Actions = List<Action> where it.size <= 10
data Held { handle: Text, knot: Knot, state: Text = "paused" }

fn state_in(reply: Str) -> Text {
  match field(reply, "status") {
    "done" => "finished"
    "refused" => field(reply, "reason")
    else => field(reply, "status")
  }
}

fn act(edit all: List<Held>, action: Action) {
  (which, times): (u8, List<Int>) = match action {
    :start(knot) => {
      reply = send("a", jones("first", torus_knot(knot.strands, 9), time_ms: 0))
      if state_in(reply) == "paused" {
        return all.push(Held { handle: field(reply, "handle"), knot })
      }

      expect state_in(reply) == "busy" and all.count(held => held.state == "paused") >= 3
      return
    }
    :resume_briefly(which) => (which, [0])
    :resume_fully(which) => (which, [10_000])
    :resume_both_ways(which) => (which, [10_000, 0])
    :forget(which) => {
      if not all.is_empty() {
        _ = send("a", forget(all.remove(Size(which) % all.size).handle))
      }

      return
    }
  }

  if all.is_empty() { return }
  edit held = all[Size(which) % all.size]
  requests = times.map(time_ms => resume("knot", held.handle, time_ms)).join("")
  for reply in exchange("a", requests, times.size) {
    state = state_in(reply)
    expect state == held.state or state == held.knot.ending
    held.state = state
  }

  expect held.state == held.knot.ending or times == [0]
}

test "a handle that has ended stays so, is listed so, and holds little" (actions: Actions) {
  set_time_limit(120s)
  with_little_memory(1, () => {
    var all = List<Held>()
    for action in [Action.start(:wide), :start(:narrow)] + actions {
      act(edit all, action)
      listing = json.parse(list_handles())
      expect listing.at("count").int() == all.size
      for entry in listing.at("handles").items() {
        state = entry.at("state").text()
        expect all.any(held => held.handle == entry.at("handle").text() and held.state == state)
        expect state == "paused" or entry.at("bytes").int() < 4_000
      }
    }
  })
}
