// Why a request was refused. The client gets "ERR" and the case's name. Nothing has changed,
// except perhaps after `down`.
pub type Refusal =
  | unknown_command   // There's no such command, or it has the wrong number of arguments.
  | bad_text          // The line isn't UTF-8, or it has a control character.
  | bad_token         // Nobody has that token.
  | try_later         // There have been too many tries from that address.
  | no_such_name      // Nobody on the team has that name.
  | bad_domain        // The email domain is malformed.
  | personal_domain   // The domain is already known to be personal, so it can't be marked.
  | bad_company       // The company's name is too long, has no letter or digit, or is like "N/A".
  | bad_number        // A number is malformed or out of range.
  | managers_only     // Only a manager may do that.
  | no_such_account   // No account has that number.
  | exists            // That company already has an account.
  | sales_only        // Only a salesperson may do that, on their latest connection.
  | down              // The change couldn't be saved, or it isn't known whether it was.
  | bad_timing        // The timing isn't now, quarter, year or browsing.
  | line_full         // Too many prospects are waiting.
  | not_offered       // That lead isn't on offer to that salesperson now.
  | no_such_lead      // No lead with that number has been accepted.
  | not_in_chat       // The sender isn't in that chat, or it hasn't begun or has ended.
  | backed_up         // The other person isn't reading, so the message wasn't passed on.
  | already_junk      // That lead has been ruled junk, and refunded, already.
  | not_waiting       // The call has been accepted, or has ended.
  | no_contact        // That lead has no contact, or the sender may not read it.
  | callbacks_full    // Too many calls that nobody has accepted have a contact.
  | cannot_pass       // The offer is of a callback, and it still stands.
  | no_such_callback  // There's no callback with that number that the sender may close or discard.
