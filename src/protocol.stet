// Reads requests, which README.md describes.
import ./access
import ./correction { Correction, Factor, Scale, Turn }
import ./field { Field }
import ./reading { Bearing, Degrees, Distance, Ends, Metres, Reading, Serial, Stone }
import ./rejection { Rejection }
import ./state { Renumbering }

const max_book_rows = 1_000

// A book's rows follow its request, one on each line.
pub type Request =
  | line(reading: Reading, tags: Tags)
  | book(row_count: Size, tags: Tags)
  | order(Order)
  | query(Query)

// What a LINE or a BOOK may end with, in either order.
pub data Tags { serial: Serial? = none, instrument: Text? = none }

// A change that only the supervisor may make.
pub type Order =
  | put_field(name: Text, field: Field)
  | drop_field(name: Text)
  | drop_line(Ends)
  | correct(instrument: Text, correction: Correction)
  | renumber(Renumbering)

pub type Query =
  | lines
  | remeasure
  | stones
  | areas
  | sides(name: Text)
  | corners(name: Text)
  | instruments
  | suggest(instrument: Text)

// Returns the token in a connection's first request.
pub fn parse_hello(line: [u8]) -> Text {
  text = line.utf8() else fail Rejection.token
  ["HELLO", token] = text.words().list() else fail Rejection.token
  token
}

pub fn parse(line: [u8]) -> Request {
  text = line.utf8() else fail Rejection.unknown
  words = text.words().list()
  verb = words.first() else fail Rejection.unknown
  args = words[1..]
  match verb {
    "LINE" => {
      (rest, tags) = split_tags(args)
      :line(parse_reading(rest), tags)
    }
    "BOOK" => {
      (rest, tags) = split_tags(args)
      :book(parse_row_count(rest), tags)
    }
    "FIELD" => :order(parse_field(args))
    "DROP" => :order(parse_drop(args))
    "CORRECT" => :order(parse_correct(args))
    "RENUMBER" => :order(parse_renumber(args))
    "LINES" => without_args(args, :lines)
    "REMEASURE" => without_args(args, :remeasure)
    "STONES" => without_args(args, :stones)
    "AREAS" => without_args(args, :areas)
    "SIDES" => :query(:sides(only_name(args)))
    "CORNERS" => :query(:corners(only_name(args)))
    "INSTRUMENTS" => without_args(args, :instruments)
    "SUGGEST" => :query(:suggest(only_name(args)))
    else => fail Rejection.unknown
  }
}

pub fn parse_row(line: [u8]) -> Reading {
  text = line.utf8() else fail Rejection.args
  parse_reading(text.words().list())
}

// Takes the tags off the end. A malformed or second serial stays, to be refused like any other
// extra word.
fn split_tags(args: [Str]) -> ([Str], Tags) {
  var tags = Tags {}
  for at, word in reverse args {
    if word.strip_prefix("with=") is some(name) {
      if tags.instrument is not none or not access.is_usable_name(name) { fail Rejection.args }
      tags.instrument = name
    } else if tags.serial is none and parse_serial(word) is some(serial) {
      tags.serial = serial
    } else {
      return (args[..at + 1], tags)
    }
  }

  (args[..0], tags)
}

fn parse_serial(word: Str) -> Serial? {
  digits = try word.strip_prefix("serial=")
  Serial.of(try digits.parse_digits(10))
}

fn parse_row_count(args: [Str]) -> Size {
  [word] = args else fail Rejection.args
  number_below(max_book_rows + 1, word) else fail Rejection.args
}

fn without_args(args: [Str], take query: Query) -> Request {
  if not args.is_empty() { fail Rejection.args }
  :query(query)
}

fn only_name(args: [Str]) -> Text {
  [name] = args else fail Rejection.args
  parse_name(name)
}

fn parse_name(word: Str) -> Text {
  if not access.is_usable_name(word) { fail Rejection.name }
  word
}

fn parse_field(args: [Str]) -> Order {
  name = parse_name(args.first() else fail Rejection.args)
  stones = args[1..].map(word => parse_stone(word))
  if not (3 <= stones.size <= field.max_corners) { fail Rejection.corners }
  if Set.of(stones).size != stones.size { fail Rejection.stone }
  :put_field(name, Field { stones })
}

fn parse_drop(args: [Str]) -> Order {
  match args {
    ["FIELD", name] => :drop_field(parse_name(name))
    ["LINE", a, b] => :drop_line(reading.ends_of(parse_stone(a), parse_stone(b)))
    else => fail Rejection.args
  }
}

fn parse_correct(args: [Str]) -> Order {
  [name, angle, factor] = args else fail Rejection.args
  instrument = parse_name(name)
  turn = parse_turn(angle) else fail Rejection.turn
  scale = parse_scale(factor) else fail Rejection.scale
  :correct(instrument, Correction { turn, scale })
}

fn parse_renumber(args: [Str]) -> Order {
  [first, second] = args else fail Rejection.args
  old_number = parse_stone(first)
  new_number = parse_stone(second)
  if old_number == new_number { fail Rejection.stone }
  :renumber(Renumbering { old_number, new_number })
}

fn parse_reading(words: [Str]) -> Reading {
  [first, second, length, direction] = words else fail Rejection.args
  from = parse_stone(first)
  to = parse_stone(second)
  if from == to { fail Rejection.stone }
  distance = parse_distance(length) else fail Rejection.distance
  bearing = parse_bearing(direction) else fail Rejection.bearing
  Reading { from, to, distance, bearing }
}

fn parse_stone(word: Str) -> Stone {
  number = word.parse_digits(10) else fail Rejection.stone
  Stone.of(number) else fail Rejection.stone
}

// Signs and exponents are refused, because "45E1" is far likelier to be a slip than to mean 450.
fn is_plain_number(word: Str) -> Bool { word.bytes.all(byte => byte.is_digit() or byte == '.') }

fn parse_distance(word: Str) -> Distance? {
  if not is_plain_number(word) { return none }
  Distance.of(try Metres.read(word))
}

// Reads decimal degrees, as in "47.25", or degrees, minutes and seconds, as in "47:15:00".
fn parse_bearing(word: Str) -> Bearing? {
  match word.split(':').list() {
    [decimal] if is_plain_number(decimal) => Bearing.of(try Degrees.read(decimal))
    [degrees, minutes, seconds] => {
      whole_minutes = (try number_below(360, degrees)) * 60 + (try number_below(60, minutes))
      whole_seconds = whole_minutes * 60 + (try number_below(60, seconds))
      Bearing.of(try Degrees.from_ratio(whole_seconds, 3600, :half_even))
    }
    else => none
  }
}

fn parse_turn(word: Str) -> Turn? {
  if not is_plain_number(word.trim_prefix("-")) { return none }
  Turn.of(try Degrees.read(word))
}

fn parse_scale(word: Str) -> Scale? {
  if not is_plain_number(word) { return none }
  Scale.of(try Factor.read(word))
}

fn number_below(limit: Int, word: Str) -> Int? {
  number = try Int.of(try word.parse_digits(10))
  if number < limit { number } else { none }
}
