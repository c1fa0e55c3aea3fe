// Who may use the server, and how they sign in. Any client can raise the watermark for good, so a
// server that other machines can reach has to ask for a token.
import addr
import net
import settings
import server/auth_throttle
import server/config
import server/listener
import ./closing
import ./lobby
import ./protocol { failure_text }

// This is the longest that config.tokens_from_env takes.
const max_token_size = 16_384
const max_sign_in_size = "AUTH ".size + max_token_size

pub type Access = open | by_token(config.Tokens)

pub fn from_settings(address: net.Address) -> Access {
  // It's open only if the environment has no TOKENS at all, not even an empty one.
  claim if succeeds and result is :open {
    settings.has("TOKENS") returned false
      and (last Env.names returned names and not names.has("TOKENS"))
      and is_loopback(address.host)
  }

  if settings.has("TOKENS") { return :by_token(config.tokens_from_env("TOKENS")) }

  // The library takes an empty setting for an unset one, but it's likelier to be a lost secret.
  if Env.names().has("TOKENS") { fail config.invalid("TOKENS", "is set, but empty") }
  if is_loopback(address.host) { return :open }
  fail config.invalid("TOKENS", "has to be set if other machines can connect")
}

fn is_loopback(host: Str) -> Bool {
  host == "localhost" or (addr.parse(host) is some(ip) and ip.scope() is :loopback)
}

// Returns whether a new client may go on. If it may not, its connection has been closed.
pub fn Access.admit(self, edit connection: listener.Connection) -> Bool {
  claim if result and self is :by_token(tokens) {
    any auth_throttle.verify_token_text(_, _, checked) returned :valid(_) {
      identical(checked, tokens)
    }
  }

  match self {
    :open => true
    :by_token(tokens) => lobby.hold(() => sign_in(edit connection, tokens))
  }
}

// Answers a stranger's first line. One that doesn't get in is closed here, while it still has its
// place in the lobby, since the listener would keep any number of them open for a while.
fn sign_in(edit connection: listener.Connection, tokens: config.Tokens) -> Bool {
  {
    if check_token(edit connection, tokens) {
      connection.send("OK\n")
      return true
    }

    connection.send(failure_text(:denied))
    connection.flush()
    closing.wait_for_close(connection.socket)
  } catch reason {
    closing.send_goodbye(connection.socket, reason)
  }

  Net.close(connection.socket)
  false
}

// Reads a line, and returns whether it's `AUTH` with one of the tokens.
fn check_token(edit connection: listener.Connection, tokens: config.Tokens) -> Bool {
  connection.mark_idle()
  line = connection.read_line(max_sign_in_size) catch :too_long { return false }
  token = line.utf8()?.strip_prefix("AUTH ") else return false
  auth_throttle.verify_token_text(connection.socket, token, tokens) is :valid(_)
}
