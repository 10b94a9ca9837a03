// The replies that one connection's calls have finished, and that it has yet to send.
import tasks

// A client that falls further behind than this is disconnected.
const max_bytes = 256 << 20

pub shared port Outbox = Replies { add, lose_reply, has_news, take_all }

pub type Replies { added: tasks.Notify, unsent: Unsent = Unsent {} }
pub data Unsent { lines: Text = "", count: Size = 0, has_lost_reply: Bool = false }

// `added` is woken whenever there's news.
pub fn new(added: tasks.Notify) -> Replies { Replies { added } }

pub fn Replies.add(edit self, line: Str) {
  if line.size > max_bytes - @unsent.lines.size { return @lose_reply() }
  @unsent.lines.add(line)
  @unsent.count += 1
  @added.wake_all()
}

// Has the connection reset, so that its client doesn't wait forever.
pub fn Replies.lose_reply(edit self) {
  @unsent.has_lost_reply = true
  @added.wake_all()
}

pub fn Replies.has_news(self) -> Bool { @unsent.count > 0 or @unsent.has_lost_reply }

pub fn Replies.take_all(edit self) -> Unsent { replace(edit @unsent, Unsent {}) }
