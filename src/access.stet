// Who may use the server. Any client can raise the watermark for good, so a server that other
// machines can reach has to ask for a token.
import addr
import net
import settings
import server/auth_throttle
import server/config
import server/listener

// This is the longest that config.tokens_from_env takes.
const max_token_size = 16_384
const max_sign_in_size = "AUTH ".size + max_token_size

pub type Access = open | by_token(config.Tokens)

pub fn from_settings(address: net.Address) -> Access {
  // It's open only if the environment has no TOKENS at all, not even an empty one.
  claim if succeeds and result is :open {
    settings.has("TOKENS") returned false
      and (last Env.names returned names and not names.has("TOKENS"))
      and is_loopback(address.host)
  }

  if settings.has("TOKENS") { return :by_token(config.tokens_from_env("TOKENS")) }

  // The library takes an empty setting for an unset one, but it's likelier to be a lost secret.
  if Env.names().has("TOKENS") { fail config.invalid("TOKENS", "is set, but empty") }
  if is_loopback(address.host) { return :open }
  fail config.invalid("TOKENS", "has to be set if other machines can connect")
}

fn is_loopback(host: Str) -> Bool {
  host == "localhost" or (addr.parse(host) is some(ip) and ip.scope() is :loopback)
}

// Reads the line `AUTH token` if one is needed, and returns whether the client may go on.
pub fn Access.admit(self, edit connection: listener.Connection) -> Bool {
  claim if succeeds and result and self is :by_token(tokens) {
    any auth_throttle.verify_token_text(_, _, checked) returned :valid(_) {
      identical(checked, tokens)
    }
  }

  :by_token(tokens) = self else return true
  connection.mark_idle()
  line = connection.read_line(max_sign_in_size) catch :too_long { return false }
  token = line.utf8()?.strip_prefix("AUTH ") else return false
  if auth_throttle.verify_token_text(connection.socket, token, tokens) is not :valid(_) {
    return false
  }

  connection.send("OK\n")
  true
}
