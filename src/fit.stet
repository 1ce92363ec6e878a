// Tests all of a network's loops, of which there are far too many to list.
//
// Every loop closes exactly when the stones can be placed so that no line is off by more than its
// allowance. So a Fit keeps such a placing while lines join it one at a time. On each axis that's a
// system of difference constraints, and a line that it can't take closes a bad loop.
import ./geometry { Axis, Offset }
import ./network { LineIndex, Link, Network, Node }

pub type Fit { pub readonly positions: List<Offset>, has_joined: List<Bool> }

// Starts with no lines, and with the stones at `positions`.
pub fn Fit.new(network: Network, take positions: List<Offset>) -> Fit {
  Fit { positions, has_joined: List.filled(network.lines.size, false) }
}

// Puts a stone that has no lines yet just where `link` says it is.
pub fn Fit.place_end(edit self, link: Link) {
  @positions[link.to] = @positions[link.from].plus(link.walk.offset)
}

pub fn Fit.leave_out(edit self, line: LineIndex) { @has_joined[line] = false }

// Adds a line, and moves stones to make room for it. If that can't be done, it leaves the line out
// and returns a loop that doesn't close.
pub fn Fit.join(edit self, network: Network, link: Link) -> List<Link>? {
  for axis in Axis.all {
    for direction in [link, link.reversed()] {
      if @slack(direction, axis) >= 0 { continue }
      if @pull_back(network, direction, axis) is some(bad_loop) { return bad_loop }
    }
  }

  @has_joined[link.line] = true
  none
}

// How much further along the axis the link's far end could be.
fn Fit.slack(self, link: Link, axis: Axis) -> Int {
  limit = @positions[link.from].along(axis) + link.walk.offset.along(axis) + link.walk.allowance
  limit - @positions[link.to].along(axis)
}

// A link drags its far end back by `distance` millimetres.
data Pull { link: Link, distance: Int }

fn is_stronger(a: Pull, b: Pull) -> Bool { a.distance > b.distance }

// Pulls the far end of an overstretched link back. Each stone that moves drags its neighbors along,
// less the slack between them, in the order of Dijkstra's search. If the pull comes around to the
// link's own start, no placing can work, so nothing moves and the way that it came is returned.
fn Fit.pull_back(edit self, network: Network, stretched: Link, axis: Axis) -> List<Link>? {
  var pulls = Map<Node, Pull>(), waiting = Heap<Pull>()
  waiting.push(Pull { link: stretched, distance: -@slack(stretched, axis) }, is_stronger)
  while waiting.pop(is_stronger) is some(pull) {
    node = pull.link.to
    if pulls.has(node) { continue }
    pulls[node] = pull
    if node == stretched.from { return loop_through(pulls, node) }

    for link in network.exits[node] {
      if not @has_joined[link.line] or pulls.has(link.to) { continue }
      distance = pull.distance - @slack(link, axis)
      if distance > 0 { waiting.push(Pull { link, distance }, is_stronger) }
    }
  }

  for node, pull in pulls {
    match axis {
      :north => @positions[node].north -= pull.distance
      :east => @positions[node].east -= pull.distance
    }
  }

  none
}

fn loop_through(pulls: Map<Node, Pull>, start: Node) -> List<Link> {
  var links = List<Link>(), node = start
  loop {
    pull = pulls.get(node) else panic("a stone only pulls once it has been pulled")
    links.push(pull.link)
    node = pull.link.from
    if node == start { return links.reversed() }
  }
}
