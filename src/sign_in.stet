// Tells from a token which of the staff is on a connection.
import net
import server/auth_throttle
import server/config
import ./refusal { Refusal }
import ./team { Name }

pub type Role = salesperson | manager
pub data Staff { name: Name, role: Role }

pub type Logins { sales: config.Tokens, managers: config.Tokens }

pub fn Logins.from_env() -> Logins {
  sales = config.tokens_from_env("SALES_TOKENS")
  managers = config.tokens_from_env("MANAGER_TOKENS")
  if sales.overlaps(managers) {
    fail config.exit_error(2, "SALES_TOKENS and MANAGER_TOKENS can't share a token")
  }

  for name in sales.names() + managers.names() {
    if Name.of(name) is none {
      fail config.exit_error(2, "{name} isn't a lower-case letter and up to 31 more of a-z0-9._-")
    }
  }

  Logins { sales, managers }
}

pub fn Logins.salespeople(self) -> List<Name> { @sales.names().map(checked_name) }

pub fn Logins.identify(self, socket: net.Conn, token: Str) -> Staff {
  if owner_of(socket, token, @sales) is some(name) { return Staff { name, role: :salesperson } }
  Staff { name: owner_of(socket, token, @managers) else fail Refusal.bad_token, role: :manager }
}

fn owner_of(socket: net.Conn, token: Str, tokens: config.Tokens) -> Name? {
  match auth_throttle.verify_token_text(socket, token, tokens) {
    :valid(name) => checked_name(name)
    :invalid => none
    :try_later => fail Refusal.try_later
  }
}

fn checked_name(text: Str) -> Name { Name.of(text) else panic("from_env checked every name") }
