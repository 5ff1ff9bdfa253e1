// relay --listen HOST:PORT [--data DIR]
//
// A live chat relay that deals out sales leads. README.md describes its protocol and its tokens.
import cli
import net
import system
import tasks
import server/listener
import server/rules
import server/saved_state
import ./calls
import ./changes
import ./contacts
import ./dispatch
import ./events
import ./outboxes
import ./sign_in { Logins }
import ./state { database }
import ./talk

// There's no other way to make an offer than the one that's proved fair.
claim never uses calls.Calls.set_offer except [dispatch.send_offer]

// A notice's text is read only to send it, so no reply or report can show what was said in a chat.
claim never uses outboxes.Outboxes.read_after except [talk.send_notices]

// Nor is a contact read outside of an event, where the claims on `events.handle` cover it.
claim never uses contacts.read except [events.handle]

data Options is cli.Cli {
  listen: net.Address,  // where prospects and staff connect
  data: cli.File?,      // the folder that holds the books (data by default)
}

// The exit code is 2 for a bad setting, 3 if the data is in use, 4 if it's damaged, and 1 for any
// other failure.
fn main() {
  system.private_file_modes()
  options = cli.read<Options>("relay")
  logins = Logins.from_env()
  data: Path = options.data?.path() else "data"
  with saved_state.Store = database.open_in(data, saved_state.Options {}) {
    database.change(rules.no_caller(), (state, tx) => {
      tx.allow_when_full()  // The callbacks go back in line, which counts as adding data.
      events.start(edit state, logins.salespeople(), tx.now)
    })

    database.upkeep().run(() => run_listener(options.listen, logins))
  }
}

fn run_listener(address: net.Address, logins: Logins) {
  // Once it's serving, every change is an event.
  claim never uses saved_state.Database.change except [changes.save_inline]

  has_listened = listener.serve(
    address.host,
    address.port,
    talk.options,
    port => Console.line("listening on {address.line_with_port(port)}"),
    connection => talk.handle_connection(edit connection, logins),
    talk.send_goodbye,
    background: changes.run_in_background,
  )
  if not has_listened { tasks.quit(1) }
}
