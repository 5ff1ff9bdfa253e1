// Handles one connection: it turns each line into an event, and sends the replies and the notices.
// A reply or a notice goes out only once the change behind it is on disk.
import codec
import error
import net
import rate_limit
import tasks
import server/listener
import server/rate
import ./calls { Enquiry }
import ./changes { save_or_refuse }
import ./events { Event }
import ./outboxes { SessionId }
import ./protocol
import ./refusal { Refusal }
import ./sign_in { Logins, Staff }
import ./state { database }

const max_line_size = 1_024
const max_prospect_silence = 30m

// A prospect who sends lines faster than this is slowed down, so they can't flood a salesperson.
const prospect_pace = rate_limit.BucketLimit { n: 2, per: 1s, burst: 20 }

// This keeps one stranger from filling the line. A gateway on a private network isn't limited.
const calls_per_address = rate.Rate { name: "calls", n: 30, per: 10m }

pub const options: listener.Options = listener.Options {
  idle_timeout: 30s,  // This is for the first line.
  read_timeout: 30s,
  request_read_timeout: 30s,
  shutdown_timeout: 4s,
}

pub fn handle_connection(edit connection: listener.Connection, logins: Logins) {
  // No event runs in the connection's own task, where a want of memory would cut the client off.
  claim never uses changes.save_inline except [changes.save_isolated]

  connection.mark_idle()
  line = connection.read_line(max_line_size)
  session = SessionId(codec.hex(Random.bytes(16)))

  // A refused first line closes the connection, since the client may be speaking another protocol.
  match protocol.parse_greeting(line) {
    :call(enquiry) => serve_prospect(edit connection, session, enquiry)
    :login(token) =>
      serve_staff(edit connection, session, logins.identify(connection.socket, token))
  } catch Refusal(reason) {
    connection.send("ERR {reason.name}\n")
  }
}

// However a connection ends, even in a panic, its Farewell is dropped and tells the relay.
unique type Farewell { event: Event } cleanup report_ending(event)

// A stop ends every connection, which is nobody's doing. So like a crash, it leaves no record.
fn report_ending(event: Event) {
  if not listener.is_stopping() { changes.save_or_queue(event) }
}

// Saves a session's first event, and sends the reply.
fn begin_session(edit connection: listener.Connection, first: Event, last: Event) -> Farewell {
  farewell = Farewell { event: last }
  reply = changes.save_isolated(first) catch error.Error(failure) {
    // Otherwise each caller who was turned away by a bad disk would add to the backlog.
    if failure.had_no_effect() { farewell.cancel_cleanup() }
    fail Refusal.down
  }

  connection.send("{reply}\n")
  farewell
}

fn serve_staff(edit connection: listener.Connection, session: SessionId, staff: Staff) {
  _farewell = begin_session(edit connection, :sign_in(session, staff), :sign_out(session, staff))
  connection.idle_timeout = forever  // Staff may only listen. TCP keepalive drops a dead peer.
  var sent = 0
  while next_line(edit connection, session, edit sent) is some(line) {
    reply = save_or_refuse(
      :staff_request(session, staff, protocol.parse_staff_request(line))
    ) catch e {
      "ERR {e.name}"
    }

    connection.send("{reply}\n")
  }
}

fn serve_prospect(edit connection: listener.Connection, session: SessionId, enquiry: Enquiry) {
  if not may_call(Net.peer_key(connection.socket)) { fail Refusal.try_later }
  _farewell = begin_session(edit connection, :dial_in(session, enquiry), :hang_up(session))
  connection.idle_timeout = max_prospect_silence
  var allowance = rate_limit.Bucket.full(prospect_pace, Clock.monotonic())
  var sent = 0
  while next_line(edit connection, session, edit sent) is some(line) {
    while allowance.try_take(prospect_pace, Clock.monotonic()) is :wait(delay) {
      connection.flush()
      if tasks.sleep(delay) is not :woke { fail listener.EndReason.aborted }
    }

    reply = save_or_refuse(
      events.from_prospect(session, protocol.parse_prospect_request(line))
    ) catch e {
      "ERR {e.name}"
    }

    connection.send("{reply}\n")
  }
}

fn may_call(peer: net.PeerKey?) -> Bool {
  key = peer else return true
  not key.is_public or rate.spend(calls_per_address, "{key.network}", 1)
}

// Sends notices until a line arrives. Returns none if a notice ended the session. `sent` is the
// number of the latest notice that this connection has sent.
fn next_line(
  edit connection: listener.Connection,
  session: SessionId,
  edit sent: Int,
) -> List<u8>? {
  loop {
    if not send_notices(edit connection, session, edit sent) { return none }
    news = database.watch(state => state.outboxes.has_after(session, sent)) catch _ {
      fail listener.EndReason.aborted
    }

    connection.mark_idle()
    line = connection.read_line_or(max_line_size, news.key, () => news.is_due()) catch :too_long {
      // Ending the session would drop all of a salesperson's chats for one long paste.
      connection.skip_line()
      connection.send("ERR line_too_long\n")
      continue
    }

    if line is not none { return line }
  }
}

// Returns whether the session goes on. Sending takes only a read, which works on a bad disk too.
fn send_notices(edit connection: listener.Connection, session: SessionId, edit sent: Int) -> Bool {
  (notice, last) = database.state().outboxes.read_after(session, sent)
  if last == sent { return true }

  connection.send(notice.text)
  connection.flush()
  sent = last
  changes.save_or_queue(:notices_sent(session, last))
  not notice.is_last
}

pub fn send_goodbye(socket: net.Conn, reason: listener.EndReason) {
  match reason {
    :full => _ = Net.write(socket, "BYE full\n")
    :idle => _ = Net.write(socket, "BYE idle\n")
    :too_long => _ = Net.write(socket, "ERR line_too_long\n")
    :draining => _ = Net.write(socket, "BYE shutting_down\n")
    :stopped(_) | :closed | :aborted => {}
  }
}
