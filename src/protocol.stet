// Parses a line into a request. README.md lists the commands.
import ./refusal { Refusal }

// The first line of a connection.
pub type Greeting = login(token: Text)

pub type StaffRequest = team

pub fn parse_greeting(line: [u8]) -> Greeting {
  match printable(line).words().list() {
    ["LOGIN", token] => :login(token)
    else => fail Refusal.unknown_command
  }
}

pub fn parse_staff_request(line: [u8]) -> StaffRequest {
  match printable(line).words().list() {
    ["TEAM"] => :team
    else => fail Refusal.unknown_command
  }
}

// What one client sends is shown to others, where a control character could forge a line.
fn printable(line: [u8]) -> Str {
  text = line.utf8() else fail Refusal.bad_text
  for c in text.chars {
    if c.is_unsafe_to_print() { fail Refusal.bad_text }
  }

  text
}
