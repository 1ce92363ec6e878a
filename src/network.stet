// The lines joined up at their stones.
import ./line { Line, Walk }
import ./loops { Leg }
import ./reading { Stone }

// A position in a network's `stones`, and one in its `lines`.
pub type Node = Size
pub type LineIndex = Size

// A line, followed in one direction.
pub data Link { line: LineIndex, from: Node, to: Node, walk: Walk }

pub fn Link.reversed(self) -> Link {
  Link { line: @line, from: @to, to: @from, walk: @walk.reversed() }
}

pub type Network {
  pub readonly lines: List<Line>,
  pub readonly stones: List<Stone>,      // in rising order
  pub readonly links: List<Link>,        // one for each line, from its lower stone
  pub readonly exits: List<List<Link>>,  // the links that leave each node
}

pub fn Network.new(take lines: List<Line>) -> Network {
  claim result.lines == old lines
  claim every stone in result.stones {
    any line in result.lines { line.ends_at(stone) }
  }

  var node_of = Map<Stone, Node>()
  for line in lines {
    node_of[line.ends.0] = 0
    node_of[line.ends.1] = 0
  }

  stones = node_of.keys().sorted()
  for node, stone in stones { node_of[stone] = node }

  var links = List<Link>(), exits = List.filled(stones.size, List<Link>())
  for index, line in lines {
    from = node_of.get(line.ends.0) else panic("every stone has a node")
    to = node_of.get(line.ends.1) else panic("every stone has a node")
    link = Link { line: index, from, to, walk: line.walk }
    links.push(link)
    exits[from].push(link)
    exits[to].push(link.reversed())
  }

  Network { lines, stones, links, exits }
}

pub fn Network.leg(self, link: Link) -> Leg {
  Leg { line: @lines[link.line], is_backward: link.from != @links[link.line].from }
}

// A step of a sweep over the network. It either reaches a new node, or closes a loop.
pub data Step { link: Link, is_first_visit: Bool }

// Follows every line once, outward from the lowest stone of each group of joined stones. Each link
// starts at such a stone or at one that an earlier link reached, and small loops close early.
pub fn Network.sweep(self) -> List<Step> {
  var steps = List<Step>(), queue = Deque<Node>()
  var is_reached = List.filled(@stones.size, false), is_followed = List.filled(@lines.size, false)
  for start in 0..@stones.size {
    if is_reached[start] { continue }
    is_reached[start] = true
    queue.push_back(start)
    while queue.pop_front() is some(node) {
      for link in @exits[node] {
        if replace(edit is_followed[link.line], true) { continue }
        is_first_visit = not replace(edit is_reached[link.to], true)
        if is_first_visit { queue.push_back(link.to) }
        steps.push(Step { link, is_first_visit })
      }
    }
  }

  steps
}
