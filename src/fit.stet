// Tests all of a network's loops, of which there are far too many to list.
//
// Every loop closes exactly when the stones can be placed so that no line is off by more than its
// allowance. So a Fit keeps such a placing while lines join it one at a time. On each axis that's a
// system of difference constraints, and a line that it can't take closes a bad loop.
import ./geometry { Axis, Offset }
import ./network { LineIndex, Link, Network, Node }

pub type Fit { pub readonly positions: List<Offset>, has_joined: List<Bool> }

// Starts with no lines, and with the stones at `positions`.
pub fn Fit.new(network: Network, take positions: List<Offset>) -> Fit {
  Fit { positions, has_joined: List.filled(network.lines.size, false) }
}

// Puts a stone that has no lines yet just where `link` says it is.
pub fn Fit.place_end(edit self, link: Link) {
  @positions[link.to] = @positions[link.from].plus(link.walk.offset)
}

pub fn Fit.leave_out(edit self, line: LineIndex) { @has_joined[line] = false }

// Adds a line, and moves stones to make room for it. If that can't be done, it leaves the line out
// and returns a loop that doesn't close.
pub fn Fit.join(edit self, network: Network, link: Link) -> List<Link>? {
  for axis in Axis.all {
    for direction in [link, link.reversed()] {
      if @slack(direction, axis) >= 0 { continue }
      if @make_room(network, direction, axis) is some(bad_loop) { return bad_loop }
    }
  }

  @has_joined[link.line] = true
  none
}

// How much further along the axis the link's far end could be.
fn Fit.slack(self, link: Link, axis: Axis) -> Int {
  limit = @positions[link.from].along(axis) + link.walk.offset.along(axis) + link.walk.allowance
  limit - @positions[link.to].along(axis)
}

// Brings the ends of an overstretched link together, or else moves nothing and returns the worst of
// the loops that keep them apart. Moving just one end could drag the whole village for every line,
// so this is Dijkstra's search from both ends at once, with slack in place of distance.
fn Fit.make_room(edit self, network: Network, stretched: Link, axis: Axis) -> List<Link>? {
  excess = -@slack(stretched, axis)
  var back = Drag(stretched, is_back: true), forth = Drag(stretched.reversed(), is_back: false)

  // The link from `back` to `forth` with the least slack from end to end, if that's too little.
  var meeting: Link? = none, least_slack = excess
  while back.reach(excess) + forth.reach(excess) < least_slack {
    is_back = back.next_cost(network) <= forth.next_cost(network)
    found = if is_back {
      @extend(network, axis, edit back, forth)
    } else {
      @extend(network, axis, edit forth, back)
    }

    if found is some(pull) and pull.slack < least_slack {
      meeting = if is_back { pull.link } else { pull.link.reversed() }
      least_slack = pull.slack
    }
  }

  if meeting is some(link) {
    way_home = forth.way_to(link.to).reversed().map(step => step.reversed())
    return [stretched] + back.way_to(link.from) + [link] + way_home
  }

  // Between them, the two ends can now move far enough without dragging an unknown stone.
  share = min(back.reach(excess), excess)
  @shift(back, axis, share)
  @shift(forth, axis, excess - share)
  none
}

// Takes the drag to its next stone. Returns the tightest pull from there to a stone of `other`,
// whose slack is that of the whole way between the two ends.
fn Fit.extend(self, network: Network, axis: Axis, edit drag: Drag, other: Drag) -> Pull? {
  pull = drag.waiting.pop(is_tighter) else panic("a drag with no stones left reaches far enough")
  node = pull.link.to
  if node != drag.end and drag.pulls.has(node) { return none }
  drag.pulls[node] = pull
  drag.cost += network.exits[node].size

  var tightest: Pull? = none
  for link in network.exits[node] {
    if not @has_joined[link.line] or drag.pulls.has(link.to) { continue }
    slack = pull.slack + @slack(if drag.is_back { link } else { link.reversed() }, axis)
    drag.waiting.push(Pull { link, slack }, is_tighter)

    rest = other.pulls.get(link.to) else continue
    whole = Pull { link, slack: slack + rest.slack }
    if tightest is some(best) and not is_tighter(whole, best) { continue }
    tightest = whole
  }

  tightest
}

// Moves the drag's end by `distance`, and its other stones by what the slack doesn't take up.
fn Fit.shift(edit self, drag: Drag, axis: Axis, distance: Int) {
  for node, pull in drag.pulls {
    change = max(distance - pull.slack, 0) * if drag.is_back { -1 } else { 1 }
    match axis {
      :north => @positions[node].north += change
      :east => @positions[node].east += change
    }
  }
}

// A link starts to drag its far end once the end of the overstretched one has moved by `slack`.
data Pull { link: Link, slack: Int }

fn is_tighter(a: Pull, b: Pull) -> Bool { a.slack < b.slack }

// The stones that one end of an overstretched link would take with it, as far as they're known.
data Drag {
  end: Node,
  is_back: Bool,  // whether they move against the axis
  pulls: Map<Node, Pull>,
  waiting: Heap<Pull>,
  cost: Int = 0,  // how many links have been looked at
}

// Starts at the link's far end.
fn Drag.new(link: Link, is_back: Bool) -> Drag {
  first = Pull { link, slack: 0 }
  var drag = Drag { end: link.to, is_back, pulls: Map(), waiting: Heap() }
  drag.pulls[link.to] = first
  drag.waiting.push(first, is_tighter)
  drag
}

// How far its end can move without dragging a stone that isn't known yet, or `enough` if all are.
fn Drag.reach(self, enough: Int) -> Int { @waiting.peek()?.slack else enough }

fn Drag.next_cost(self, network: Network) -> Int {
  @cost + (@waiting.peek().map(pull => network.exits[pull.link.to].size) else 0)
}

// The links that lead from its end to one of its stones.
fn Drag.way_to(self, stone: Node) -> List<Link> {
  var links = List<Link>(), node = stone
  while node != @end {
    pull = @pulls.get(node) else panic("a stone only pulls once it has been pulled")
    links.push(pull.link)
    node = pull.link.from
  }

  links.reversed()
}
