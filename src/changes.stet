// Carries out each event as a change to the store, which may turn it away.
import error
import tasks
import server/listener
import server/rules
import ./deadlines
import ./events { Event }
import ./refusal { Refusal }
import ./state { database }

// The events that the store turned away, and that no client will send again.
pub shared port Backlog = Unsent { push, pop }

default Backlog = Unsent {}

type Unsent { events: Deque<Event> = Deque() }

fn Unsent.push(edit self, take event: Event) { @events.push_back(event) }

fn Unsent.pop(edit self) -> Event? { @events.pop_front() }

// Runs the event in the caller's own task. Returns the reply, once the event's edits are on disk.
pub fn save_inline(event: Event) -> Text fails Refusal | error.Error {
  database.change(rules.no_caller(), (state, tx) => {
    // An ending adds a notice or two, but refusing it would leave a dead call or desk behind.
    if event is :sign_out(_, _) | :hang_up(_) | :deadline(_) { tx.allow_when_full() }
    events.handle(edit state, event, tx.now)
  }) catch error.Error(failure) {
    Log.line("can't save a change: {failure}")
    fail failure
  }
}

// Runs a connection's event in a task of its own. The event is stopped if it needs more than a
// small share of the memory that's left, and that mustn't stop the connection too.
pub fn save_isolated(event: Event) -> Text fails Refusal | error.Error {
  tasks.isolated(() => save_inline(event)) catch tasks.StopReport(report) {
    if report.had_side_effect { fail error.outcome_unknown("it was stopped", :stopped, :app) }
    fail error.failed("it was stopped", :stopped, :app)
  }
}

// For a client's request, which gets `ERR down` however the store fails.
pub fn save_or_refuse(event: Event) -> Text fails Refusal {
  save_isolated(event) catch error.Error(_) { fail Refusal.down }
}

// For an event that only reports what has happened, and does no harm if it's carried out twice.
pub fn save_or_queue(event: Event) {
  _ = save_or_refuse(event) catch _ { Backlog.push(event) }
}

// Saves the events that no connection will. It isn't held to a connection's share of the memory.
pub fn run_in_background() {
  while tasks.sleep(1s) is :woke {
    while Backlog.pop() is some(event) {
      _ = save_inline(event) catch _ {
        Backlog.push(event)
        break
      }
    }

    // During a stop, whoever has an offer has been cut off, and can't answer it.
    if not listener.is_stopping() and deadlines.any_due(database.state(), Clock.now()) {
      meet_deadlines() catch _ { continue }
    }
  }
}

// Tries each policy in turn, from the one that gives up least.
fn meet_deadlines() {
  _ = save_inline(:deadline(none)) catch _ {
    // The policy for a full disk is worth trying whatever went wrong. It ends no call early, and by
    // writing nothing it may fit in short memory too.
    save_inline(:deadline(:disk)) catch error.Error { cause: :no_memory, .. } {
      // Once its reserve of memory is gone, the store only lets removals through. Nobody could
      // accept a call then, so it's better ended than left with an offer that never runs out.
      save_inline(:deadline(:memory))
    }
  }
}
