// Short memory, and the callbacks that it holds up just as a full disk does.
import runtime
import server/scenarios { close, set_disk_fault, wait }
import ./steps {
  all_go_ready, begin_chat, dial_with_contact, go_ready, log_in, presence_of, receive, send,
  with_server,
}

with scenarios

// ## Short memory
// This shortage is past the store's reserve. test/low_memory.py has one that isn't.

// Pat is chatting with Ann on lead 1, Ann has Sam's offer, and Bob is ready too.
fn run_short_of_memory() {
  begin_chat()
  expect send("sam", "CALL globex.com 1 1 now Globex") == "OK waiting"
  expect receive("ann").starts_with("OFFER 2 ")
  _ = go_ready("bob")
  log_in("meg")
  runtime.simulate_memory_shortage(true)
  expect send("kim", "CALL initech.com 1 1 now Initech") == "ERR down"
  expect send("ann", "ACCEPT 2") == "ERR down"
}

const sams_offer = "OFFER 2 new 8 globex.com 1 1 now Globex"

test "when memory is short, a prospect who hangs up is gone" {
  with_server(() => {
    run_short_of_memory()
    (prospect, notice) = each(("pat", "ENDED 1"), ("sam", "WITHDRAWN 2 hung_up"))
    close(prospect)
    expect receive("ann") == notice
  })
}

test "when memory is short, a salesperson who drops leaves no chat or offer behind" {
  with_server(() => {
    run_short_of_memory()
    close("ann")
    expect receive("pat") == "BYE dropped" and receive("bob") == sams_offer
    expect presence_of("ann") == "signed_out"
  })
}

test "when memory is too short to move an offer on, its call is ended and not left hanging" {
  with_server(() => {
    run_short_of_memory()
    wait(32s)
    expect receive("ann") == "WITHDRAWN 2 no_answer\nAWAY" and receive("bob") == ""
    expect receive("sam") == "BYE nobody_available"
  })
}

test "when memory is short, a call that nobody takes still ends after five minutes" {
  with_server(() => {
    expect send("pat", "CALL acme.com 1 1 now Acme") == "OK waiting"
    runtime.simulate_memory_shortage(true)
    wait(295s)
    expect receive("pat") == ""
    wait(7s)
    expect receive("pat") == "BYE nobody_available"
  })
}

test "when memory is short, a salesperson can end a chat" {
  with_server(() => {
    run_short_of_memory()
    expect send("ann", "END 1") == "OK"
    expect receive("pat") == "BYE ended"
  })
}

test "once there's memory again, the lead that was refused can be accepted, and is paid for once" {
  with_server(() => {
    run_short_of_memory()
    runtime.simulate_memory_shortage(false)
    expect send("ann", "ACCEPT 2") == "OK" and receive("sam") == "HELLO ann"
    expect send("meg", "TEAM").contains("ann ready points=60 ")
  })
}

// ## Callbacks, with either shortage

type Shortage = disk | memory

fn set_shortage(shortage: Shortage, is_on: Bool) {
  match shortage {
    :disk => set_disk_fault(if is_on { :full } else { :ok })
    :memory => runtime.simulate_memory_shortage(is_on)
  }
}

test "with no room, a contact is refused, but one that got OK still becomes a callback" {
  with_server(() => {
    dial_with_contact("pat", "acme.com 1 1 now Acme")
    _ = send("sam", "CALL globex.com 1 1 now Globex")
    shortage = each(Shortage.all)
    set_shortage(shortage, true)
    expect send("sam", "CONTACT 555 0199") == "ERR down"
    wait(302s)
    expect receive("pat") == "BYE will_call_back" and receive("sam") == "BYE nobody_available"
    set_shortage(shortage, false)
    expect go_ready("ann") == "CALLBACK 1 new 8 acme.com 1 1 now Acme" and go_ready("bob") == ""
  })
}

test "with no room, a missed callback isn't lost, and doesn't keep other calls from ending" {
  with_server(() => {
    log_in("meg")
    (owner, earlier) = each(("ann", "WITHDRAWN 2 no_answer\n"), ("cy", ""))
    expect send("meg", "ACCOUNT {owner} globex.com Globex") == "OK 1"
    dial_with_contact("pat", "acme.com 1 1 now Acme")
    if each(true, false) { close("pat") }
    _ = send("sam", "CALL globex.com 1 1 now Globex")
    all_go_ready(["ann", "bob"])
    shortage = each(Shortage.all)
    set_shortage(shortage, true)
    wait(302s)
    expect receive("sam") == "BYE nobody_available"
    set_shortage(shortage, false)
    wait(70s)
    expect receive("ann") == "{earlier}WITHDRAWN 1 no_answer\nAWAY"
    expect send("ann", "READY") == "OK\nCALLBACK 1 new 8 acme.com 1 1 now Acme"
  })
}

test "a prospect with a contact who hangs up when there's no room is a callback once there is" {
  with_server(() => {
    dial_with_contact("pat", "acme.com 1 1 now Acme")
    _ = go_ready("ann")
    shortage = each(Shortage.all)
    set_shortage(shortage, true)
    close("pat")
    wait(3s)
    set_shortage(shortage, false)
    wait(3s)
    expect receive("ann") == "WITHDRAWN 1 hung_up\nCALLBACK 1 new 8 acme.com 1 1 now Acme"
  })
}
