// The requests and replies, each of which is one line of JSON.
import json { Json }
import ./diagram { Crossing, Flaw }
import ./jones { Jones }

pub const max_line_size = 1 << 20
pub const max_crossings = 5_000

// The client's name for a call. It's repeated in the reply, since replies come in any order.
pub type CallId = Text where it.size <= 200
pub type Crossings = List<Crossing> where it.size <= max_crossings

pub type Request = jones(JonesCall)
pub data JonesCall { id: CallId, crossings: Crossings }
pub Request is Json { tag = :member("op") }

pub type Reply = done(Done) | refused(Refusal)
pub data Done { id: CallId, jones: Text, terms: Terms, components: Size, twists_removed: Size }
pub data Refusal { id: CallId?, reason: Reason, message: Text }
pub Reply is Json { tag = :member("status") }

// Each power of t, with its coefficient. That's text, because many JSON readers round large
// numbers.
pub type Terms = List<(F64, Text)>

pub type Reason =
  | bad_request
  | loose_strand
  | overused_label
  | conflicting_directions
  | not_planar
  | failed
  | busy
  | shutting_down
  | idle

pub fn Request.id(self) -> CallId {
  match self {
    :jones(call) => call.id
  }
}

pub fn Reply.line(self) -> Text { "{json.encode(self)}\n" }

data Named is Json { id: CallId }

// The refusal has an id if the line has one, whatever else is wrong with it.
pub fn parse_request(line: [u8]) -> Request fails Refusal {
  json.decode_strict<Request>(line) catch e {
    id = json.try_decode<Named>(line.utf8_lossy())?.id
    fail Refusal { id, reason: :bad_request, message: "{e}" }
  }
}

pub fn refusal_of(id: CallId, flaw: Flaw) -> Refusal {
  (reason, message) = match flaw {
    :loose_strand(label) => (Reason.loose_strand, "strand {label} has only one end")
    :overused_label(label) => (Reason.overused_label, "strand {label} has more than two ends")
    :conflicting_directions(label) =>
      (Reason.conflicting_directions, "strand {label} runs both ways")
    :not_planar => (Reason.not_planar, "these crossings can't be drawn in the plane")
  }

  Refusal { id, reason, message }
}

pub fn terms_of(polynomial: Jones) -> Terms {
  polynomial.terms.map(term => (F64(term.half_powers) / 2.0, term.coefficient.decimal()))
}
