// The notices that each connection has yet to be sent. Only a connection's own task writes to its
// socket, so notices stay in order and a slow client delays nobody else.
import server/store

pub type SessionId = distinct Text  // One for each connection.

// If `is_last` is set, the connection ends after this text.
pub data Notice { text: Text = "", is_last: Bool = false }

pub type Outboxes { notices: store.Table<(SessionId, Int), Notice, store.Unsaved> = store.Table() }

pub Outboxes is store.Tables

pub fn Outboxes.new() -> Outboxes { Outboxes {} }

pub fn Outboxes.count(self, session: SessionId) -> Int { @notices.count_under(session) }

// That line was added to the end of that connection's outbox, and no other outbox changed.
pub spec fn Outboxes.has_told(self, was: Outboxes, session: SessionId, line: Str) -> Bool {
  key = (session, was.count(session))
  @notices.differs_only_at(was.notices, key)
    and was.notices.row(key) is none
    and @notices.row(key) is some(notice)
    and notice.text.bytes == line.bytes + ['\n']
    and not notice.is_last
}

pub fn Outboxes.tell(edit self, session: SessionId, line: Str) {
  claim @has_told(old self, session, line)

  @push(session, Notice { text: "{line}\n" })
}

pub fn Outboxes.dismiss(edit self, session: SessionId, reason: Str) {
  @push(session, Notice { text: "BYE {reason}\n", is_last: true })
}

// An outbox is always emptied whole, so its size is the next free position.
fn Outboxes.push(edit self, session: SessionId, take notice: Notice) {
  @notices.insert((session, @count(session)), notice)
}

// Empties an outbox, and returns its notices as one.
pub fn Outboxes.collect(edit self, session: SessionId) -> Notice {
  // It's made of that connection's notices alone, and the other outboxes stay as they were.
  claim any own: List<((SessionId, Int), Notice)> {
    result.text.bytes == own.flat_map(row => row.1.text.bytes) and every (key, notice) in own {
      key.0 == session and (old @notices).row(key) == some(notice)
    }
  }

  claim every key: (SessionId, Int) {
    key.0 == session or @notices.row(key) == (old @notices).row(key)
  }

  var all = Notice {}
  own = @notices.all().under(session).to_list()
  for done, (key, notice) in own {
    invariant every other: (SessionId, Int) {
      other.0 == session or @notices.row(other) == (old @notices).row(other)
    }

    invariant all.text.bytes == own[..done].flat_map(row => row.1.text.bytes)

    all.text.add(notice.text)
    if notice.is_last { all.is_last = true }
    @notices.remove(key)
  }

  all
}

pub fn Outboxes.discard(edit self, session: SessionId) { _ = @collect(session) }
