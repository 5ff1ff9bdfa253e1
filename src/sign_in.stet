// Tells from a token which of the staff is on a connection.
import net
import server/auth
import server/auth_throttle
import server/config
import ./refusal { Refusal }
import ./team { Name }

pub type Role = salesperson | manager
pub data Staff { name: Name, role: Role }

pub type Logins { sales: config.Tokens, managers: config.Tokens }

pub fn Logins.from_env() -> Logins {
  sales = config.tokens_from_env("SALES_TOKENS")
  managers = config.tokens_from_env("MANAGER_TOKENS")
  if sales.overlaps(managers) {
    fail config.exit_error(2, "SALES_TOKENS and MANAGER_TOKENS can't share a token")
  }

  for name in sales.names() + managers.names() {
    if Name.of(name) is none {
      fail config.exit_error(2, "{name} isn't a lower-case letter and up to 31 more of a-z0-9._-")
    }
  }

  Logins { sales, managers }
}

pub fn Logins.salespeople(self) -> List<Name> { @sales.names().map(checked_name) }

// Both tables are searched in one try. With a try for each, a manager's token would count as a
// wrong guess at a salesperson's.
pub fn Logins.identify(self, socket: net.Conn, token: Str) -> Staff {
  source = auth_throttle.from_conn(socket).unless_long_token_text(token)
  match auth_throttle.attempt(source, () => @owner_of(token)) {
    :valid(staff) => staff
    :invalid => fail Refusal.bad_token
    :try_later => fail Refusal.try_later
  }
}

// Nothing here slows down guessing, so call it only inside an attempt.
fn Logins.owner_of(self, token: Str) -> Staff? {
  if name_for(token, @sales) is some(name) { return Staff { name, role: :salesperson } }
  Staff { name: try name_for(token, @managers), role: :manager }
}

fn name_for(token: Str, tokens: config.Tokens) -> Name? {
  checked_name((try auth.verify_token_text(token, tokens)).subject)
}

fn checked_name(text: Str) -> Name { Name.of(text) else panic("from_env checked every name") }
