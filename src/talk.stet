// Handles one connection.
import error
import net
import server/listener
import ./protocol
import ./refusal { Refusal }
import ./sign_in { Logins, Staff }
import ./staff
import ./state

const max_line_size = 1_024

pub const options: listener.Options = listener.Options {
  idle_timeout: 30s,  // This is for the first line.
  read_timeout: 30s,
  request_read_timeout: 30s,
  shutdown_timeout: 4s,
}

pub fn handle_connection(edit connection: listener.Connection, logins: Logins) {
  connection.mark_idle()
  line = connection.read_line(max_line_size)

  // A bad first line closes the connection, since the client may be speaking another protocol.
  sender = match protocol.parse_greeting(line) catch e {
    return connection.send("ERR {e.name}\n")
  } {
    :login(token) => logins.identify(connection.socket, token) catch e {
      return connection.send("ERR {e.name}\n")
    }
  }

  connection.send("OK {sender.role.name} {sender.name}\n")
  connection.idle_timeout = forever  // Staff may only listen. TCP keepalive drops a dead peer.
  loop {
    connection.mark_idle()
    request = connection.read_line(max_line_size)
    connection.send("{respond(sender, request)}\n")
  }
}

fn respond(sender: Staff, line: [u8]) -> Text {
  {
    request = protocol.parse_staff_request(line)
    state.change((edit draft, _) => staff.run(edit draft, sender, request))
  } catch e {
    match e {
      Refusal(reason) => "ERR {reason.name}"
      error.Error(failure) => {
        Log.line("can't save a change: {failure}")
        "ERR down"
      }
    }
  }
}

pub fn send_goodbye(socket: net.Conn, reason: listener.EndReason) {
  match reason {
    :full => _ = Net.write(socket, "BYE full\n")
    :idle => _ = Net.write(socket, "BYE idle\n")
    :too_long => _ = Net.write(socket, "BYE line_too_long\n")
    :draining => _ = Net.write(socket, "BYE shutting_down\n")
    :stopped(_) | :closed | :aborted => {}
  }
}
