// Sorts the lines into those that can be used together and those to measure again.
import ./blame
import ./fit { Fit }
import ./geometry { Offset }
import ./line { Line, Walk }
import ./loops { Leg }
import ./network { Link, Network, Node }
import ./reading { Ends }

// A line to measure again. It's one of `among` lines that could be why `bad_loop` doesn't close.
pub data Suspect { line: Line, among: Size, bad_loop: Walk, legs: ProofOnly<List<Leg>> }

// Whether the suspect is on a bad loop of these lines, which misses by as much as it says.
pub spec fn Suspect.is_on_bad_loop(self, lines: [Line]) -> Bool {
  loops.is_bad_loop(@legs)
    and loops.adds_up_to(@legs, @bad_loop)
    and @legs.any(leg => leg.line == @line)
    and @legs.all(leg => lines.has(leg.line))
}

// Each line is either accepted or suspect, and every loop of accepted lines closes.
pub type Screening { network: Network, suspicions: List<Suspect?> }
  claim are_about(@suspicions, @network.lines)

spec fn are_about(suspicions: [Suspect?], lines: [Line]) -> Bool {
  suspicions.size == lines.size and every index, suspicion in suspicions {
    if suspicion is some(suspect) {
      suspect.line == lines[index] and suspect.is_on_bad_loop(lines)
    }
  }
}

pub spec fn Screening.lines(self) -> [Line] { @network.lines }

pub spec fn Screening.is_suspect(self, index: Int) -> Bool {
  @suspicions.get(index) is some(some(_))
}

pub fn screen(take lines: List<Line>) -> Screening {
  claim result.lines() == old lines

  network = Network(lines)
  suspicions = find_suspects(network)
  Screening { network, suspicions }
}

pub fn Screening.accepted(self) -> List<Line> {
  claim every index, line in @lines() { @is_suspect(index) or result.has(line) }
  claim every line in result {
    any index, each in @lines() { each == line and not @is_suspect(index) }
  }

  var accepted = List<Line>()
  for index, line in @network.lines {
    if @suspicions[index] is none { accepted.push(line) }
  }

  accepted
}

pub fn Screening.suspects(self) -> List<Suspect> {
  claim every index, line in @lines() {
    if @is_suspect(index) {
      any suspect in result { suspect.line == line }
    }
  }

  claim every suspect in result {
    any index, line in @lines() { line == suspect.line and @is_suspect(index) }
  }

  claim every suspect in result { suspect.is_on_bad_loop(@lines()) }

  @suspicions.filter_map(suspicion => suspicion)
}

pub type Standing =
  | open     // It's in no loop of accepted lines, so nothing has checked it.
  | closed   // It's in such a loop.
  | suspect  // It has to be measured again.

// Returns none if there's no such line.
pub fn Screening.standing(self, ends: Ends) -> Standing? {
  claim (result is none) == not @lines().any(line => line.ends == ends)
  claim if result is some(standing) {
    any index, line in @lines() {
      line.ends == ends and @is_suspect(index) == (standing == :suspect)
    }
  }

  index = try @network.lines.find_where(line => line.ends == ends)
  if @suspicions[index] is not none { return :suspect }
  if @has_way_around(@network.links[index]) { :closed } else { :open }
}

fn Screening.has_way_around(self, direct: Link) -> Bool {
  var queue = Deque<Node>(), is_reached = List.filled(@network.stones.size, false)
  queue.push_back(direct.from)
  while queue.pop_front() is some(node) {
    for link in @network.exits[node] {
      if link.line == direct.line or @suspicions[link.line] is not none { continue }
      if link.to == direct.to { return true }
      if not replace(edit is_reached[link.to], true) { queue.push_back(link.to) }
    }
  }

  false
}

// Returns an entry for each line.
fn find_suspects(network: Network) -> List<Suspect?> {
  claim are_about(result, network.lines)

  var suspicions: List<Suspect?> = List.filled(network.lines.size, none)
  var is_set_aside = List.filled(network.lines.size, false)
  var fit = Fit(network, List.filled(network.stones.size, Offset {}))
  for step in network.sweep() {
    if step.is_first_visit { fit.place_end(step.link) }

    // The blame may fall on lines that joined earlier, and then this one gets another try.
    while not is_set_aside[step.link.line] and fit.join(network, step.link) is some(links) {
      blamed = blame.suspects(network, is_set_aside, links)
      legs = links.map(link => network.leg(link))
      bad_loop = loops.misclosure(legs) else panic("lines were blamed for what isn't a bad loop")
      for index in blamed {
        fit.leave_out(index)
        is_set_aside[index] = true
        suspicions[index] = Suspect {
          line: network.lines[index],
          among: blamed.size,
          bad_loop,
          legs: proof_only(legs),
        }
      }
    }
  }

  suspicions
}
