// TOKENS=name:token,… boundaries --listen HOST:PORT [--data DIR] [--ratio N]
//
// Collects the lines that survey crews measure. README.md describes the protocol.
import cli
import net
import system
import tasks
import server/config
import server/listener
import server/saved_state
import server/slots
import ./access
import ./line { Ratio }
import ./replies
import ./state { database, State }
import ./survey { Survey }
import ./talk

// Nothing copies the survey, or works on it, until its turn has come.
claim before Survey.new inside slots.run_when_free { true }
claim before talk.report inside slots.run_when_free { true }

// No reading is saved without going past the check of its request's serial.
claim never uses State.record except [State.record_all]

// Only the replies that mark their figures make a plan.
claim never uses Survey.plan except [replies.areas, replies.corners, replies.stones]

data Options is cli.Cli {
  listen: net.Address,   // where the crews and the supervisor connect
  data: cli.File?,       // the folder that holds the survey (data by default)
  ratio: Ratio = 2_000,  // a loop may miss by one part in this many
}

fn read_tokens() -> config.Tokens {
  tokens = config.tokens_from_env("TOKENS")
  if not tokens.names().all(name => access.is_usable_name(name)) {
    fail config.exit_error(2, "each name in TOKENS has to be one word of up to 64 bytes")
  }

  tokens
}

fn serve(address: net.Address, tokens: config.Tokens, ratio: Ratio) {
  has_listened = listener.serve(
    address.host,
    address.port,
    talk.options,
    port => Console.line("listening on {address.line_with_port(port)}"),
    connection => talk.handle_connection(edit connection, tokens, ratio),
    talk.send_goodbye,
  )
  if not has_listened { tasks.quit(1) }
}

fn main() {
  system.private_file_modes()
  options = cli.read<Options>("boundaries")
  tokens = read_tokens()
  folder: Path = options.data?.path() else "data"
  with saved_state.Store = database.open_in(folder, saved_state.Options {}) {
    database.upkeep().run(() => serve(options.listen, tokens, options.ratio))
  }
}
