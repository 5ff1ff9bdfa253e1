// The notices that each connection has yet to be sent. Only a connection's own task writes to its
// socket, so notices stay in order and a slow client delays nobody else.
import server/store

pub type SessionId = distinct Text  // One for each connection.

// If `is_last` is set, the connection ends after this text.
pub data Notice { text: Text = "", is_last: Bool = false }

// A notice is removed only after it's sent. Numbers count up from 1 and aren't used again, so a
// connection knows what it has sent even if that removal fails.
pub type Outboxes {
  notices: store.Table<(SessionId, Int), Notice, store.Unsaved> = store.Table(),
  counters: store.Table<Text, Int, store.Unsaved> = store.Table(),
}

pub Outboxes is store.Tables

pub fn Outboxes.new() -> Outboxes { Outboxes {} }

pub fn Outboxes.count(self, session: SessionId) -> Int { @notices.count_under(session) }

// That line was added to the end of that connection's outbox, and no other outbox changed.
pub spec fn Outboxes.has_told(self, was: Outboxes, session: SessionId, line: Str) -> Bool {
  key = (session, (was.counters.row("last notice") else 0) + 1)
  @notices.differs_only_at(was.notices, key)
    and was.notices.row(key) is none
    and @notices.row(key) is some(notice)
    and notice.text.bytes == line.bytes + ['\n']
    and not notice.is_last
}

pub fn Outboxes.tell(edit self, session: SessionId, line: Str) {
  claim @has_told(old self, session, line)

  @push(session, Notice { text: "{line}\n" })
}

pub fn Outboxes.dismiss(edit self, session: SessionId, reason: Str) {
  @push(session, Notice { text: "BYE {reason}\n", is_last: true })
}

fn Outboxes.push(edit self, session: SessionId, take notice: Notice) {
  number = (@counters.get("last notice") else 0) + 1
  @counters.put("last notice", number)
  @notices.insert((session, number), notice)
}

pub fn Outboxes.has_after(self, session: SessionId, number: Int) -> Bool {
  @notices.all().under(session).after((session, number)).limit(1).count() > 0
}

// Returns the notices after that number as one, and the number of the last of them.
pub fn Outboxes.read_after(self, session: SessionId, number: Int) -> (Notice, Int) {
  // It's made of that connection's notices alone.
  claim any own: List<((SessionId, Int), Notice)> {
    result.0.text.bytes == own.flat_map(row => row.1.text.bytes)
      and every (key, notice) in own { key.0 == session and @notices.row(key) == some(notice) }
  }

  var all = Notice {}, last = number
  own = @notices.all().under(session).after((session, number)).to_list()
  for done, (key, notice) in own {
    invariant all.text.bytes == own[..done].flat_map(row => row.1.text.bytes)

    all.text.add(notice.text)
    if notice.is_last { all.is_last = true }
    last = key.1
  }

  (all, last)
}

pub fn Outboxes.remove_through(edit self, session: SessionId, number: Int) {
  // The other outboxes stay as they were, and so do the later notices in this one.
  claim every key: (SessionId, Int) {
    (key.0 == session and key.1 <= number) or @notices.row(key) == (old @notices).row(key)
  }

  for key in @notices.all().under(session).keys() {
    if key.1 <= number { @notices.remove(key) }
  }
}

pub fn Outboxes.discard(edit self, session: SessionId) { @remove_through(session, Int.max_value()) }
