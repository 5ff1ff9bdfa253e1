// Handles one connection.
import net
import server/listener
import ./protocol
import ./reports
import ./sign_in { Logins }
import ./state { database }

const max_line_size = 1_024

pub const options: listener.Options = listener.Options {
  idle_timeout: 30s,  // This is for the first line.
  read_timeout: 30s,
  request_read_timeout: 30s,
  shutdown_timeout: 4s,
}

pub fn handle_connection(edit connection: listener.Connection, logins: Logins) {
  connection.mark_idle()
  line = connection.read_line(max_line_size)

  // A bad first line closes the connection, since the client may be speaking another protocol.
  staff = match protocol.parse_greeting(line) catch e { return connection.send("ERR {e.name}\n") } {
    :login(token) => logins.identify(connection.socket, token) catch e {
      return connection.send("ERR {e.name}\n")
    }
  }

  connection.send("OK {staff.role.name} {staff.name}\n")
  connection.idle_timeout = forever  // Staff may only listen. TCP keepalive drops a dead peer.
  loop {
    connection.mark_idle()
    request = connection.read_line(max_line_size)
    reply = respond(request) catch e { "ERR {e.name}" }
    connection.send("{reply}\n")
  }
}

fn respond(line: [u8]) -> Text {
  match protocol.parse_staff_request(line) {
    :team => reports.team(database.state())
  }
}

pub fn send_goodbye(socket: net.Conn, reason: listener.EndReason) {
  match reason {
    :full => _ = Net.write(socket, "BYE full\n")
    :idle => _ = Net.write(socket, "BYE idle\n")
    :too_long => _ = Net.write(socket, "BYE line_too_long\n")
    :draining => _ = Net.write(socket, "BYE shutting_down\n")
    :stopped(_) | :closed | :aborted => {}
  }
}
