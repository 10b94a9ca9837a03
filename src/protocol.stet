// The requests and replies, each of which is one line of JSON.
import json { Json }
import ./diagram { Crossing }

pub const max_line_size = 1 << 20
pub const max_crossings = 5_000
pub const max_listed = 1_000
const default_time_ms = 10_000

// The client's name for a call. It's repeated in the reply, since replies come in any order.
pub type CallId = Text where it.size <= 200
pub type Crossings = List<Crossing> where it.size <= max_crossings
pub type Milliseconds = Int where 0 <= it <= 86_400_000  // a day

pub type Request =
  | jones(JonesCall)
  | compare(CompareCall)
  | simplify(SimplifyCall)
  | resume(ResumeCall)
  | forget(ForgetCall)
  | handles(HandlesCall)

pub data JonesCall {
  id: CallId,
  crossings: Crossings,
  circles: Size? = none,
  simplify: Bool = false,
  time_ms: Milliseconds = default_time_ms,
} where has_allowed_size(crossings, circles), "crossings and circles must add up to 1 to 5000"

pub data CompareCall {
  id: CallId,
  left: Crossings,
  right: Crossings,
  left_circles: Size? = none,
  right_circles: Size? = none,
  simplify: Bool = false,
  time_ms: Milliseconds = default_time_ms,
}
  where has_allowed_size(left, left_circles) and has_allowed_size(right, right_circles),
    "each side's crossings and circles must add up to 1 to 5000"

pub data SimplifyCall {
  id: CallId,
  crossings: Crossings,
  circles: Size? = none,
  time_ms: Milliseconds = default_time_ms,
} where has_allowed_size(crossings, circles), "crossings and circles must add up to 1 to 5000"

pub data ResumeCall { id: CallId, handle: Text, time_ms: Milliseconds = default_time_ms }
pub data ForgetCall { id: CallId, handle: Text }
pub data HandlesCall { id: CallId }
pub Request is Json { tag = :member("op") }
pub JonesCall is Json { null_is_none = false }
pub CompareCall is Json { null_is_none = false }
pub SimplifyCall is Json { null_is_none = false }

fn has_allowed_size(crossings: [Crossing], circles: Size?) -> Bool {
  1 <= crossings.size + diagram.circle_count(crossings, circles) <= max_crossings
}

pub type Reply =
  | done(Done)
  | compared(Compared)
  | simplified(Untangled)
  | paused(Paused)
  | forgotten(Forgotten)
  | listed(Listed)
  | refused(Refusal)

// It only has `crossings_left`, and perhaps `knot`, if the diagram was simplified first.
pub data Done {
  id: CallId,
  jones: Text,
  terms: Terms,
  components: Size,
  twists_removed: Size,
  crossings_left: Size? = none,
  knot: Text? = none,
}

pub data Compared { id: CallId, verdict: Verdict, message: Text, left: Text, right: Text }

pub data Untangled { id: CallId, crossings: List<Crossing>, circles: Size, components: Size }

// `simplifying` is left out unless it's true.
pub data Paused {
  id: CallId,
  handle: Text,
  crossings_done: Size,
  crossings_total: Size,
  progress_saved: Bool,
  simplifying: Bool? = none,
}

pub data Forgotten { id: CallId }
pub data Listed { id: CallId, count: Size, handles: List<ListedHandle> }
pub data Refusal { id: CallId?, reason: Reason, message: Text }
pub Reply is Json { tag = :member("status") }

// Only a paused one has the counts of crossings, or may be `simplifying`.
pub data ListedHandle {
  handle: Text,
  first_id: CallId,
  state: HandleState,
  bytes: Size,
  crossings_done: Size? = none,
  crossings_total: Size? = none,
  simplifying: Bool? = none,
}

pub type HandleState = paused | finished | too_large

// Each power of t, with its coefficient. That's text, because many JSON readers round large
// numbers.
pub type Terms = List<(F64, Text)>

// There's no verdict that says "the same", because different knots can share a polynomial.
pub table Verdict | meaning: Str {
  different       | "the polynomials differ, so the knots do"
  inconclusive    | "the polynomials are equal, but the knots may still differ"
}

pub type Reason =
  | bad_request
  | loose_strand
  | overused_label
  | conflicting_directions
  | not_planar
  | unknown_handle
  | too_large
  | failed
  | busy
  | shutting_down
  | idle

pub fn Request.id(self) -> CallId {
  match self {
    :jones(call) => call.id
    :compare(call) => call.id
    :simplify(call) => call.id
    :resume(call) => call.id
    :forget(call) => call.id
    :handles(call) => call.id
  }
}

// Counts the crossings that were sent.
pub fn Request.crossings(self) -> Size {
  match self {
    :jones(call) => call.crossings.size
    :compare(call) => call.left.size + call.right.size
    :simplify(call) => call.crossings.size
    :resume(_) | :forget(_) | :handles(_) => 0
  }
}

pub fn Request.time(self) -> Duration {
  Duration.from_ms(match self {
    :jones(call) => call.time_ms
    :compare(call) => call.time_ms
    :simplify(call) => call.time_ms
    :resume(call) => call.time_ms
    :forget(_) | :handles(_) => 0
  })
}

pub fn Reply.line(self) -> Text { "{json.encode(self)}\n" }

data Named is Json { id: CallId }

// The refusal has an id if the line has one, whatever else is wrong with it.
pub fn parse_request(line: [u8]) -> Request fails Refusal {
  json.decode_strict<Request>(line) catch e {
    id = json.try_decode<Named>(line.utf8_lossy())?.id
    fail Refusal { id, reason: :bad_request, message: "{e}" }
  }
}
