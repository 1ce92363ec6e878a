// The server against a plain model, after any requests.
//
// The model calls none of the server's code. Its lines all run due north or east, so it needs no
// trigonometry either. It knows each stone by its first number, and looks up the one that it has
// now.
import server/scenarios
import ./client { book, restart, rows_of, send, with_server }

with scenarios

table Boundary | low: Int | high: Int | is_north: Bool {
  southwest    | 1        | 2         | false
  west         | 1        | 4         | true
  southeast    | 2        | 3         | false
  middle       | 2        | 5         | true
  east         | 3        | 6         | true
  northwest    | 4        | 5         | false
  northeast    | 5        | 6         | false
}

// Of the different lengths, only the first two are near enough to confirm each other.
table Length | mm: Int {
  exact      | 100_000
  close      | 100_110
  doubtful   | 100_300
  gross      | 110_000
}

table Plot | stones: Str {
  eastern  | "2 3 6 5"
  western  | "1 2 5 4"
  whole    | "1 2 3 6 5 4"
}

// How a request's serial compares with its crew's last that was saved.
table Numbering | step: Int {
  again         | 0
  next          | 1
  ahead         | 2
}

// One scale makes a gross length exact, and another makes an exact one close.
table Setting | scale: Str | millionths: Int {
  removed     | "1.000000" | 1_000_000
  shrunk      | "0.909091" | 909_091
  stretched   | "1.001105" | 1_001_105
}

// A plot's corners, from any one of them and in either direction.
data Outline { plot: Plot, start: Site = 1, is_reversed: Bool = false }

type Holder = a | b | c
type Site = Int where 1 <= it <= 6
type Number = Int where 1 <= it <= 9
type Crew = asha | bala
type Instrument = asha | bala | tape
data Sender { crew: Crew, named: Instrument? }
data Shot { boundary: Boundary, length: Length, is_backward: Bool }
data Taken { shot: Shot, instrument: Instrument }
data Kept { crew: Crew, latest: Taken, previous: Taken? }
type Shots = List<Shot> where it.size <= 4

type Action =
  | line(Sender, Shot, Numbering?)
  | book(Sender, Shots, Numbering?)
  | drop_line(Boundary)
  | name(Holder, Outline)
  | drop_field(Holder)
  | correct(Instrument, Setting)
  | renumber(Site, Number)
  | power_loss

type Actions = List<Action> where it.size <= 10

data Model {
  lines: Map<Boundary, Kept> = Map(),
  fields: Map<Holder, Outline> = Map(),
  serials: Map<Crew, Int> = Map(),
  settings: Map<Instrument, Setting> = Map(),
  numbers: List<Int> = [1, 2, 3, 4, 5, 6],
}

fn Model.number(self, site: Int) -> Int { @numbers[site - 1] }

fn Model.ends(self, boundary: Boundary) -> (Int, Int) {
  (a, b) = (@number(boundary.low), @number(boundary.high))
  (min(a, b), max(a, b))
}

fn Model.words(self, boundary: Boundary) -> Text { "{@ends(boundary).0} {@ends(boundary).1}" }

fn Model.ring(self, outline: Outline) -> List<Int> {
  stones = outline.plot.stones.words().filter_map(word => word.to_int()).map(site => @number(site))
  skipped = (outline.start - 1) % stones.size
  ring = stones[skipped..] + stones[..skipped]
  if outline.is_reversed { ring.reversed() } else { ring }
}

fn Model.corner_words(self, outline: Outline) -> List<Text> {
  @ring(outline).map(stone => "{stone}")
}

fn Shot.row(self, model: Model) -> Text {
  (low, high) = (model.number(@boundary.low), model.number(@boundary.high))
  bearing = (if @boundary.is_north { 0 } else { 90 }) + if @is_backward { 180 } else { 0 }
  stones = if @is_backward { "{high} {low}" } else { "{low} {high}" }
  "{stones} {@length.mm / 1_000}.{(@length.mm % 1_000).zero_pad(3)} {bearing}.000000"
}

fn Kept.row(self, model: Model) -> Text {
  instrument = @latest.instrument.name
  note = if instrument == @crew.name { "" } else { " with={instrument}" }
  was = if @previous is some(earlier) and model.differs(self) {
    " was={earlier.shot.row(model).replace(" ", ",")},{earlier.instrument.name}"
  } else {
    ""
  }

  "{@latest.shot.row(model)} {@crew.name}{note}{was}"
}

fn Model.setting(self, instrument: Instrument) -> Setting {
  @settings.get(instrument) else :removed
}

fn Model.corrected_mm(self, taken: Taken) -> Int {
  (taken.shot.length.mm * @setting(taken.instrument).millionths + 500_000) / 1_000_000
}

fn allowance(mm: Int) -> Int { 10 + mm / 2_000 }

fn Model.is_confirmed(self, kept: Kept) -> Bool {
  earlier = @corrected_mm(kept.previous else return false)
  latest = @corrected_mm(kept.latest)
  (earlier - latest).abs() <= allowance(earlier) + allowance(latest)
}

fn Model.differs(self, kept: Kept) -> Bool { kept.previous is not none and not @is_confirmed(kept) }

// Sends a request that has these shots. `with_tags` writes it out, given its tags.
fn Model.submit(
  edit self,
  sender: Sender,
  shots: [Shot],
  numbering: Numbering?,
  with_tags: fn(Str) -> Text,
) {
  crew = sender.crew
  instrument: Instrument = sender.named else if crew == :asha { :asha } else { :bala }
  tag = if sender.named is some(named) { " with={named.name}" } else { "" }
  last = @serials.get(crew) else 0
  serial = numbering.map(kind => max(last + kind.step, 1))
  word = if serial is some(number) { " serial={number}" } else { "" }
  reply = send(crew.name, with_tags("{word}{tag}".trim_start()))
  if serial is not none and serial != last + 1 {
    expect reply == "ERR serial last={last}"
    return
  }

  expect reply.starts_with("OK ")
  if serial is some(number) { @serials[crew] = number }
  for shot in shots {
    (earlier, latest) = (@lines.get(shot.boundary), Taken { shot, instrument })
    if serial is none and earlier?.crew == crew and earlier?.latest == latest { continue }
    @lines[shot.boundary] = Kept { crew, latest, previous: earlier?.latest }
  }

  count = @lines.count(
    (boundary, kept) => shots.any(shot => shot.boundary == boundary) and @differs(kept)
  )
  expect if count == 0 {
    not reply.contains("differs")
  } else {
    reply.ends_with(" differs={count}")
  }
}

// The stones at the other ends of this one's lines.
fn Model.neighbors(self, stone: Int) -> List<Int> {
  @lines.keys()
    .map(boundary => @ends(boundary))
    .filter(((a, b)) => a == stone or b == stone)
    .map(((a, b)) => a + b - stone)
}

fn Model.fields_with(self, stone: Int) -> List<Holder> {
  @fields.filter_map((holder, outline) => if @ring(outline).has(stone) {
    some(holder)
  } else {
    none
  })
}

fn Model.renumber(edit self, site: Site, wanted: Int) {
  stone = @number(site)
  request = "RENUMBER {stone} {wanted}"
  (neighbors, fields) = (@neighbors(stone), @fields_with(stone))
  in_the_way = neighbors.filter(other => other == wanted or @neighbors(wanted).has(other))
  if stone == wanted {
    expect send("supervisor", request) == "ERR stone"
  } else if neighbors.is_empty() and fields.is_empty() {
    expect send("supervisor", request) == "ERR missing"
  } else if in_the_way.min() is some(other) {
    expect send("supervisor", request) == "ERR clash line={min(stone, other)},{max(stone, other)}"
  } else if Holder.all.first_where(
    holder => fields.has(holder) and @fields_with(wanted).has(holder)
  ) is some(holder) {
    expect send("supervisor", request) == "ERR clash field={holder.name}"
  } else if @neighbors(wanted).is_empty() and @fields_with(wanted).is_empty() {
    // The model's stones are all apart, so it's left to state.tests to make two of them one.
    expect send("supervisor", request) == "OK lines={neighbors.size} fields={fields.size}"
    if @numbers.find(wanted) is some(unused) { @numbers[unused] = stone }
    @numbers[site - 1] = wanted
  }
}

// Takes the action on both the server and the model.
fn Model.act(edit self, action: Action) {
  match action {
    :line(sender, shot, numbering) => {
      row = shot.row(self)
      @submit(sender, [shot], numbering, tags => "LINE {row} {tags}".trim_end())
    }
    :book(sender, shots, numbering) => {
      rows = shots.map(shot => shot.row(self))
      @submit(sender, shots, numbering, tags => book(rows, tags))
    }
    :drop_line(boundary) => {
      expected = if @lines.swap_remove(boundary) is none { "ERR missing" } else { "OK" }
      expect send("supervisor", "DROP LINE {@number(boundary.high)} {@number(boundary.low)}")
        == expected
    }
    :name(holder, outline) => {
      (was, now) = (@corner_words(@fields.get(holder) else outline), @corner_words(outline))
      expect send("supervisor", "FIELD {holder.name} {now.join(" ")}")
        == if was == now { "OK" } else { "OK was={was.join(",")}" }
      @fields[holder] = outline
    }
    :drop_field(holder) => {
      expected = if @fields.swap_remove(holder) is none { "ERR missing" } else { "OK" }
      expect send("supervisor", "DROP FIELD {holder.name}") == expected
    }
    :correct(instrument, setting) => {
      expect send("supervisor", "CORRECT {instrument.name} 0 {setting.scale}") == "OK"
      @settings[instrument] = setting
    }
    :renumber(site, number) => @renumber(site, number)
    :power_loss => restart()
  }
}

// The rows of a listing of areas or coordinates, less their marks. Every row but an open field's
// has to be marked while a line is on the list, and none may be otherwise.
fn figures_of(request: Str, list: [Text]) -> List<Text> {
  rows_of(request).map(row => {
    figures: Text = row.trim_suffix(" provisional")
    expect (row != figures) == (not list.is_empty() and not figures.ends_with(" open"))
    figures
  })
}

// The row of a listing that begins with these words.
fn row_for(rows: [Text], words: Str) -> Text? {
  rows.first_where(row => row.starts_with("{words} "))
}

// A stone's northing and easting in millimetres, from the rows of STONES or CORNERS.
fn place_of(rows: [Text], stone: Int) -> (Int, Int) {
  row = row_for(rows, "{stone}") else panic("the stone has no coordinates")
  numbers = row.replace(".", "").words().filter_map(word => word.to_int())
  (numbers[1], numbers[2])
}

// Each line is kept as it was sent, and is either listed or, once corrected, agrees with the
// coordinates.
fn Model.check_lines(self, list: [Text], stones: [Text]) {
  all_kept = @lines.values().sorted_by(kept => @ends(kept.latest.shot.boundary))
  expect rows_of("LINES") == all_kept.map(kept => kept.row(self))

  var listed = 0
  for kept in all_kept {
    (boundary, mm) = (kept.latest.shot.boundary, @corrected_mm(kept.latest))
    if row_for(list, "{@words(boundary)} {kept.crew.name}") is some(row) {
      expect row.ends_with(" confirmed") == @is_confirmed(kept)
      listed += 1
      continue
    }

    from = place_of(stones, @number(boundary.low))
    to = place_of(stones, @number(boundary.high))
    (north, east) = if boundary.is_north { (mm, 0) } else { (0, mm) }
    expect max((to.0 - from.0 - north).abs(), (to.1 - from.1 - east).abs()) <= allowance(mm)
  }

  expect listed == list.size
}

// Each instrument's counts agree with the lines and the list.
fn Model.check_instruments(self, list: [Text]) {
  var expected = List<Text>()
  for instrument in Instrument.all {
    own = @lines.values()
      .filter(kept => kept.latest.instrument == instrument)
      .map(kept => kept.latest.shot.boundary)
    setting = @setting(instrument)
    if own.is_empty() and setting == :removed { continue }
    listed = own.count(boundary => row_for(list, @words(boundary)) is not none)
    expected.push(
      "{instrument.name} lines={own.size} listed={listed} turn=0.000000 scale={setting.scale}"
    )
  }

  expect rows_of("INSTRUMENTS") == expected
}

// A field's sides agree with the list, its corners with the stones, and its area with its corners.
fn Model.check_field(self, holder: Holder, list: [Text], stones: [Text], areas: [Text]) {
  outline = @fields.get(holder) else panic("the field has been named")
  ring = @ring(outline)
  sides = rows_of("SIDES {holder.name}")
  var is_closed = true
  for at, stone in ring {
    next = ring[(at + 1) % ring.size]
    ends = "{min(stone, next)} {max(stone, next)}"
    is_measured = @lines.any((boundary, _) => @words(boundary) == ends)
    is_listed = row_for(list, ends) is not none
    expect (sides[at] == "{ends} unmeasured") == not is_measured
    expect (sides[at] == "{ends} suspect") == is_listed
    if is_listed or not is_measured { is_closed = false }
  }

  if not is_closed {
    expect areas.has("{holder.name} open") and send("asha", "CORNERS {holder.name}") == "ERR open"
    return
  }

  corners = figures_of("CORNERS {holder.name}", list)
  var twice = 0
  for at, stone in ring {
    expect corners[at] == row_for(stones, "{stone}")
    (here, next) = (place_of(corners, stone), place_of(corners, ring[(at + 1) % ring.size]))
    twice += here.1 * next.0 - here.0 * next.1
  }

  hundredths = (twice.abs() + 10_000) / 20_000
  area = "{hundredths / 100}.{(hundredths % 100).zero_pad(2)}"
  is_duplicate = @fields.any((other, its) => other != holder and its.plot == outline.plot)
  expect areas.has("{holder.name} closed {area}{if is_duplicate { " duplicate" } else { "" }}")
}

test "the replies agree with a plain model, and with each other" (actions: Actions) {
  // It starts with every field closed, which random actions would seldom reach.
  var opening = Plot.all.map(plot => Action.name(Holder.all[Int(plot)], Outline { plot }))
  for boundary in Boundary.all {
    opening.push(
      :line(
        Sender { crew: :asha, named: none },
        Shot { boundary, length: :exact, is_backward: false },
        none,
      )
    )
  }

  with_server(() => {
    var model = Model {}
    for action in opening { model.act(action) }

    for action in actions {
      model.act(action)
      list = rows_of("REMEASURE")
      (stones, areas) = (figures_of("STONES", list), figures_of("AREAS", list))
      model.check_lines(list, stones)
      model.check_instruments(list)
      expect areas.size == model.fields.size
      for holder, _ in model.fields { model.check_field(holder, list, stones, areas) }
    }
  })
}
