// Handles one connection. A write gets its reply only once it's on disk.
import cores
import error
import net
import server/config
import server/listener
import server/rules
import server/saved_state
import server/slots
import ./access { Caller }
import ./line { Ratio }
import ./protocol { Order, Query, Request, Tags }
import ./reading { Reading }
import ./rejection { BadRow, Clash, Rejection, WrongSerial }
import ./replies
import ./state { database, State }
import ./survey { Survey }

const max_request_size = 4_096
const longest_wait = 5m  // This leaves time for a whole survey's books, all sent at once.

pub const options: listener.Options = listener.Options {
  idle_timeout: 1h,  // A crew may take a long while to walk to the next stone.
  request_read_timeout: 60s,
  shutdown_timeout: 10s,
}

pub fn handle_connection(
  edit connection: listener.Connection,
  tokens: config.Tokens,
  ratio: Ratio,
) {
  // No reply is still held back while the server works on another request.
  claim before respond {
    after listener.Connection.send returned _ { listener.Connection.flush returned _ }
  }

  connection.mark_idle()
  hello = connection.read_line(max_request_size)
  caller = access.sign_in(connection.socket, protocol.parse_hello(hello), tokens) catch reason {
    return connection.send("{replies.rejected(reason)}\n")
  }

  connection.send("{replies.signed_in(caller.name)}\n")
  loop {
    connection.flush()
    connection.mark_idle()
    request = connection.read_line(max_request_size)
    reply = reply_to(edit connection, caller, request, ratio)
    connection.send("{reply.text}\n")
    if reply.is_last { return }
  }
}

pub fn send_goodbye(socket: net.Conn, reason: listener.EndReason) {
  rejection: Rejection = match reason {
    :full => :busy
    :too_long => :long
    :draining | :idle | :stopped(_) | :closed | :aborted => return
  }

  _ = Net.write(socket, "{replies.rejected(rejection)}\n")
}

// The connection is closed after its last reply.
data Reply { text: Text, is_last: Bool = false }

// Responds to the request, or else refuses it. It only fails if the connection has ended.
fn reply_to(
  edit connection: listener.Connection,
  caller: Caller,
  request: [u8],
  ratio: Ratio,
) -> Reply {
  text = respond(edit connection, caller, protocol.parse(request), ratio) catch e {
    return match e {
      // The client may be speaking another protocol, so its later lines mustn't run as commands.
      Rejection(:unknown) => Reply { text: replies.rejected(:unknown), is_last: true }
      Rejection(reason) => Reply { text: replies.rejected(reason) }
      BadRow(bad) => Reply { text: replies.bad_row(bad) }
      WrongSerial(wrong) => Reply { text: replies.wrong_serial(wrong) }
      Clash(obstacle) => Reply { text: replies.clash(obstacle) }
      listener.EndReason(reason) => fail reason
      error.Error(failure) => {
        Log.line("can't save a change: {failure}")
        Reply { text: replies.rejected(:down), is_last: true }
      }
    }
  }

  Reply { text }
}

fn respond(
  edit connection: listener.Connection,
  caller: Caller,
  request: Request,
  ratio: Ratio,
) -> Text {
  // A write is only acknowledged once it has been saved.
  claim if succeeds and request is not :query(_) { save returned _ }

  // A query, even for a suggestion, saves nothing.
  claim if request is :query(_) { saved_state.Database.change never called }

  // Readings are counted under their sender's name, with the serial that their request had. They
  // belong to the instrument that it named, or else to the one that's named after their sender.
  claim before State.record_all(_, crew, instrument, _, serial) {
    crew == caller.name
      and request is :line(_, sent) | :book(_, sent)
      and serial == sent.serial
      and instrument == (sent.instrument else caller.name)
  }

  // Only the supervisor's order to drop a line takes it away.
  claim before State.drop_line(_, dropped) {
    caller.is_supervisor() and request is :order(:drop_line(ends)) and ends == dropped
  }

  // Only the supervisor names or drops a field.
  claim before State.put_field { caller.is_supervisor() }
  claim before State.drop_field { caller.is_supervisor() }

  // Only the supervisor's order changes a correction, and to just what it says.
  claim before State.correct(_, instrument, correction) {
    caller.is_supervisor()
      and request is :order(:correct(named, given))
      and named == instrument
      and given == correction
  }

  // Only the supervisor's order renumbers a stone, and just as it says.
  claim before State.renumber(_, change) {
    caller.is_supervisor() and request is :order(:renumber(given)) and given == change
  }

  match request {
    :line(reading, tags) =>
      save_and_report(caller, [reading], tags, ratio, survey => replies.verdict(survey, reading))
    :book(row_count, tags) => {
      readings = read_book(edit connection, row_count)
      save_and_report(
        caller,
        readings,
        tags,
        ratio,
        survey => replies.book_verdict(survey, readings),
      )
    }
    :order(order) => {
      if not caller.is_supervisor() { fail Rejection.denied }
      save(state => carry_out(edit state, order))
    }
    :query(query) => in_turn(caller, state => answer(state, query, ratio))
  }
}

// Reads all the rows even after a bad one, so that the rest aren't taken for requests.
fn read_book(edit connection: listener.Connection, row_count: Size) -> List<Reading> {
  var readings = List<Reading>(), first_bad: BadRow? = none
  for row in 1..=row_count {
    text = connection.read_line(max_request_size)
    readings.push(protocol.parse_row(text)) catch reason {
      if first_bad is none { first_bad = BadRow { row, reason } }
    }
  }

  if first_bad is some(bad) { fail bad }
  readings
}

// Saves the readings at once, and works out their reply when the caller's turn comes.
fn save_and_report(
  caller: Caller,
  readings: [Reading],
  tags: Tags,
  ratio: Ratio,
  write: pure fn(Survey) -> Text fails Rejection uses nothing,
) -> Text {
  save(
    state => state.record_all(caller.name, tags.instrument else caller.name, readings, tags.serial)
  )
  in_turn(caller, state => report(Survey(state, ratio), write))
}

// Returns the reply, which mustn't be sent until the change is saved.
fn carry_out(edit state: State, order: Order) -> Text {
  // No order changes a field's corners with just a plain OK.
  claim if succeeds and result == "OK" {
    every name: Text {
      if (old state).field(name) is some(was) and state.field(name) is some(now) { now == was }
    }
  }

  match order {
    :put_field(name, field) => replies.field_named(state.put_field(name, field))
    :drop_field(name) => {
      state.drop_field(name)
      replies.done
    }
    :drop_line(ends) => {
      state.drop_line(ends)
      replies.done
    }
    :correct(instrument, correction) => {
      state.correct(instrument, correction)
      replies.done
    }
    :renumber(change) => replies.renumbered(state.renumber(change))
  }
}

fn answer(state: State, query: Query, ratio: Ratio) -> Text {
  now = Survey(state, ratio)
  match query {
    :lines => report(now, replies.lines)
    :remeasure => report(now, replies.remeasure)
    :stones => report(now, replies.stones)
    :areas => {
      fields = state.all_fields()
      report(now, survey => replies.areas(survey, fields))
    }
    :sides(name) => {
      field = state.existing_field(name)
      report(now, survey => replies.sides(survey, field))
    }
    :corners(name) => {
      field = state.existing_field(name)
      report(now, survey => replies.corners(survey, field))
    }
    :instruments => report(now, replies.all_instruments)
    :suggest(instrument) => {
      fields = state.all_fields()
      report(now, survey => replies.suggest(survey, fields, instrument))
    }
  }
}

// A caller's replies are worked out one at a time, so that no number of connections gets it more of
// the processor. Each is from the state as it is when its turn comes.
fn in_turn(caller: Caller, work: fn(State) -> Text fails Rejection) -> Text {
  slots.run_when_free(
    "replies to {caller.name}",
    () => 1,
    longest_wait,
    () => work(database.state()),
  ) else fail Rejection.busy
}

// Works on another thread, so that other crews don't have to wait.
fn report(survey: Survey, write: pure fn(Survey) -> Text fails Rejection uses nothing) -> Text {
  cores.compute(() => write(survey)) else fail Rejection.busy
}

// Makes a change, and waits until it's on disk. If it's rejected, none of it is kept.
fn save<T: Copy + Owned>(
  change: pure fn(edit State) -> T fails Rejection | WrongSerial | Clash uses nothing,
) -> T {
  claim if succeeds { saved_state.Database.change returned _ }

  database.change(rules.no_caller(), (state, _) => change(edit state))
}
