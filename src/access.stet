// Who is on a connection. A caller is known by the name that TOKENS gives to its token.
import net
import server/auth_throttle
import server/config
import ./rejection { Rejection }

pub type Caller { pub readonly name: Text }

// Names appear as single words in replies.
pub fn is_usable_name(name: Str) -> Bool {
  not name.is_empty() and name.chars.all(c => not c.is_space() and not c.is_unsafe_to_print())
}

pub fn sign_in(socket: net.Conn, token: Str, tokens: config.Tokens) -> Caller {
  match auth_throttle.verify_token_text(socket, token, tokens) {
    :valid(name) => Caller { name }
    :invalid => fail Rejection.token
    :try_later => fail Rejection.busy
  }
}
