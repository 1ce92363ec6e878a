test "a reading has two stones, metres and a bearing" {
  expect parse("LINE 12 7 48.25 359.999999\r")
    == :line(Reading { from: 12, to: 7, distance: 48.25, bearing: 359.999999 }, Tags {})
  expect parse("LINE 1 2 10") fails :args
  expect parse("LINES 1") fails :args
  expect parse(each("", "line 1 2 10 0", "MEASURE")) fails :unknown
}

test "a line or a book may end with a serial" {
  (digits, serial) = each(("1", 1), ("007", 7), ("999999999", 999_999_999))
  expect parse("LINE 1 2 10 0 serial={digits}\r")
    == :line(Reading { from: 1, to: 2, distance: 10, bearing: 0 }, Tags { serial })
  expect parse("BOOK 3 serial={digits}") == :book(3, Tags { serial })
}

test "any other extra word is refused" {
  words = each(
    "serial=0",
    "serial=1000000000",
    "serial=18446744073709551617",
    "serial=",
    "serial=+1",
    "serial=-1",
    "serial=1_0",
    "serial=1.0",
    "SERIAL=1",
    "1",
    "serial=1 serial=1",
    "serial=1 x",
    "x serial=1",
  )
  expect parse("{each("LINE 1 2 10 0", "BOOK 3")} {words}") fails :args
}

test "nothing else takes a serial" {
  expect parse_row("1 2 10 0 serial=1") fails :args
  expect parse("{each("LINE 1 2 10", "BOOK", "DROP LINE 1 2", "AREAS")} serial=1") fails :args
  expect parse("SIDES serial=1") == :query(:sides("serial=1"))
}

test "a line or a book may name its instrument, before or after any serial" {
  name = each("ts2", "फीता", "serial=2", "with=", "a".repeat(64))
  (words, serial): (Text, Serial?) =
    each(("with={name}", none), ("with={name} serial=1", 1), ("serial=1 with={name}", 1))
  tags = Tags { serial, instrument: name }
  expect parse("LINE 1 2 10 0 {words}\r")
    == :line(Reading { from: 1, to: 2, distance: 10, bearing: 0 }, tags)
  expect parse("BOOK 3 {words}") == :book(3, tags)
}

test "an instrument that's malformed, misplaced or given twice is refused" {
  words = each(
    "with=",
    "with= serial=1",
    "with={"a".repeat(65)}",
    "with=a\u{1b}b",
    "WITH=a",
    "with=a with=a",
    "with=a serial=1 with=b",
    "serial=1 with=a serial=1",
    "with=a serial=0",
    "with=a x",
  )
  expect parse("{each("LINE 1 2 10 0", "BOOK 3")} {words}") fails :args
}

test "nothing else takes an instrument" {
  expect parse_row("1 2 10 0 with=a") fails :args
  expect parse("{each("LINE 1 2 10", "BOOK", "DROP LINE 1 2", "LINES")} with=a") fails :args
}

test "a bearing can be in degrees, minutes and seconds" {
  expect parse_bearing("47:15:00") == 47.25
  expect parse_bearing("0:0:1") == 0.000278
  expect parse_bearing("359:59:59") == 359.999722
}

test "a bad stone is refused" {
  expect parse("LINE 1 {each("0", "1", "-2", "x", "1000000000")} 10 0") fails :stone
}

test "a bad distance is refused" {
  word = each("0", "-1", "10000.001", "1.0001", "1e2", ".", "1,5", "nan")
  expect parse("LINE 1 2 {word} 0") fails :distance
}

test "a bad bearing is refused" {
  word = each("360", "-1", "4E1", "1:2", "360:0:0", "1:60:0", "1:0:60", "1::0", "1:2:3:4")
  expect parse("LINE 1 2 10 {word}") fails :bearing
}

test "a field has a name and at least three different stones" {
  expect parse("FIELD ४२/१ 7 3 9") == :order(:put_field("४२/१", Field { stones: [7, 3, 9] }))
  expect parse("FIELD") fails :args
  expect parse("FIELD a 1 2") fails :corners
  expect parse("FIELD a 1 2 3 1") fails :stone
  expect parse("FIELD {each("a".repeat(65), "a\u{1b}b")} 1 2 3") fails :name
}

test "a field can have 200 corners" {
  stones = List.filled_by(200, at => "{at + 1}").join(" ")
  expect parse("FIELD a {stones}") is :order(_)
  expect parse("FIELD a {stones} 201") fails :corners
}

test "a correction has an instrument, a turn and a scale" {
  (angle, turn): (Str, Turn) =
    each(("-90", -90), ("90.000000", 90), ("-.000001", -0.000001), ("-0", 0))
  (factor, scale): (Str, Scale) = each(("0.9", 0.9), ("1.1", 1.1), ("0.976563", 0.976563))
  expect parse("CORRECT ts2 {angle} {factor}")
    == :order(:correct("ts2", Correction { turn, scale }))
  expect parse(each("CORRECT", "CORRECT ts2 1", "CORRECT ts2 0 1 serial=1")) fails :args
  expect parse("CORRECT {"a".repeat(65)} 0 1") fails :name
}

test "a suggestion is for one instrument" {
  expect parse("SUGGEST ts2") == :query(:suggest("ts2"))
  expect parse(each("SUGGEST", "SUGGEST ts2 ts3")) fails :args
  expect parse("SUGGEST {"a".repeat(65)}") fails :name
}

test "a bad turn is refused, before a bad scale" {
  word = each("90.000001", "-90.000001", "0.0000001", "+1", "--1", "-", ".", "1e1", "0:30:00", "x")
  expect parse("CORRECT ts2 {word} {each("1", "2")}") fails :turn
}

test "a bad scale is refused" {
  word = each("0.899999", "1.100001", "1.0000001", "-1", "+1", "1e0", ".", "x")
  expect parse("CORRECT ts2 0 {word}") fails :scale
}

test "a renumbering has two different stones" {
  expect parse("RENUMBER 050 999999999\r")
    == :order(:renumber(Renumbering { old_number: 50, new_number: 999_999_999 }))
  expect parse("RENUMBER {each("", "2", "x", "2 2 2", "2 3 serial=1")}") fails :args
  word = each("0", "2", "02", "-3", "+3", "3.0", "x", "1000000000", "18446744073709551619")
  expect parse("RENUMBER {each("2 {word}", "{word} 2")}") fails :stone
}

test "no request makes the parser panic" (words: List<Text>, bytes: List<u8>) {
  _ = parse(bytes) catch _ {}
  _ = parse("LINE 1 2 {words.join(" ")}") catch _ {}
  _ = parse("CORRECT a {words.join(" ")}") catch _ {}
  _ = parse("RENUMBER {words.join(" ")}") catch _ {}
}
