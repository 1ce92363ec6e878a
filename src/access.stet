// Who is on a connection. A caller is known by the name that TOKENS gives to its token.
import net
import server/auth_throttle
import server/config
import ./rejection { Rejection }

const max_name_size = 64

pub type Caller { pub readonly name: Text }

pub fn Caller.is_supervisor(self) -> Bool { @name == "supervisor" }

// Names appear as single words in replies.
pub fn is_usable_name(name: Str) -> Bool {
  1 <= name.size <= max_name_size
    and name.chars.all(c => not c.is_space() and not c.is_unsafe_to_print())
}

pub fn sign_in(socket: net.Conn, token: Str, tokens: config.Tokens) -> Caller {
  match auth_throttle.verify_token_text(socket, token, tokens) {
    :valid(name) => Caller { name }
    :invalid => fail Rejection.token
    :try_later => fail Rejection.busy
  }
}
