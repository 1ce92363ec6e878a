// Starting, stopping, signing in, and what holds of any connection. The scenes of each request are
// in scenes/, and run the real main as these do.
import server/scenarios { checkpoint, send_sigterm, set_disk_fault, start, write_bytes }
import ./scenes/client { send, with_server }
import ./scenes/samples { outer_lines }

with scenarios

test "a reply doesn't wait for the requests that were sent after its own" {
  with_server(() => {
    set_disk_fault(:slow(2s))
    requests = outer_lines.map(reading => "LINE {reading}\n").join("")
    expect write_bytes("asha", requests, 5s).bytes() == "OK open remeasure=0\n"
  })
}

test "what isn't a command closes the connection, and the lines after it aren't run" {
  with_server(() => {
    reply = write_bytes("asha", "{each("EHLO", "")}\nLINE 1 2 100 90\n", 1s)
    expect reply.bytes() == "ERR unknown\n" and reply.is_closed()
    expect send("bala", "LINES") == "OK 0"
    expect send("bala", "9".repeat(5_000)) == "ERR long"
  })
}

test "a shutdown doesn't wait for an idle crew" {
  with_server(() => {
    expect send("asha", "LINES") == "OK 0"
    since = checkpoint()
    send_sigterm()
    expect since.exit_codes() == [0]
    expect checkpoint().at - since.at < 1000
  })
}

test "a stranger can neither write nor read" {
  with_server(() => {
    first = each("HELLO a-wrong-token-of-asha", "HELLO", "LINES", "LINE 1 2 100 90")
    reply = write_bytes("stranger", "{first}\nLINE 1 2 100 90\n", 1s)
    expect reply.bytes() == "ERR token\n" and reply.is_closed()
    expect send("asha", "LINES") == "OK 0"
  })
}

test "the server doesn't start with a name that would break up a reply" {
  with_server(() => {
    send_sigterm()
    since = checkpoint()
    start([`TOKENS={"the-token-of-crew-one": "crew one"}`])
    expect since.exit_codes() == [2]
  })
}
