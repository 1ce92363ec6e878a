// What every scene uses to run the real main on a simulated network, disk and clock, and to talk to
// it.
import tasks
import server/scenarios { close, power_loss, start, write_bytes }
import ../main

pub const arguments: List<Str> = [
  "--listen",
  "127.0.0.1:8090",
  "TOKENS=asha:the-token-of-asha,bala:the-token-of-bala,supervisor:the-token-of-supervisor",
]

const names: List<Str> = ["asha", "bala", "supervisor"]

// Starts the server, with a connection signed in under each person's name.
pub fn with_server(scenario: fn()) {
  scenarios.run(main.main, settings: arguments, () => {
    for name in names { sign_in(name, name) }

    scenario()
  })
}

// Cuts the power, starts the server again with just these flags, and signs everyone back in.
pub fn restart(flags: [Text] = []) {
  power_loss()
  start(arguments.map(word => "{word}") + flags)
  for name in names {
    close(name)
    sign_in(name, name)
  }
}

pub fn sign_in(connection: Str, name: Str) {
  expect send(connection, "HELLO the-token-of-{name}") == "OK {name}"
}

// Sends a request on the named connection, which stays open. Returns the reply, which is empty if
// there wasn't one.
pub fn send(connection: Str, request: Str) -> Text {
  write_bytes(connection, "{request}\n", 10s).bytes().utf8_lossy().trim_end()
}

// Sends each request on its own connection, all at once and in every order.
pub fn race(requests: [(Text, Text)]) -> List<Text> {
  simulate(
    only: [],
    () => tasks.map(requests, ((connection, request)) => send(connection, request)),
  )
}

// Sends a request for a listing, and returns its rows.
pub fn rows_of(request: Str) -> List<Text> {
  rows = send("supervisor", request).lines()
  expect rows[0] == "OK {rows.size - 1}"
  rows[1..].map(row => "{row}")
}

pub fn last_row_of(request: Str) -> Text { rows_of(request).last() else panic("it has no rows") }

// The request that sends these rows as one book. Its tags are words such as "serial=1".
pub fn book(rows: [Str], tags: Str = "") -> Text {
  head = "BOOK {rows.size} {tags}"
  head.trim_end() + rows.map(row => "\n{row}").join("")
}
