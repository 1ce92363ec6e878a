// Sorts the lines into those that can be used together and those to measure again.
import ./blame
import ./fit { Fit }
import ./geometry { Offset }
import ./line { Line, Walk }
import ./network { Network, walk_along }

// A line to measure again. It's one of `among` lines that could be why `bad_loop` doesn't close.
pub data Suspect { line: Line, among: Size, bad_loop: Walk }

// Both lists keep the order that the lines came in. Every loop of accepted lines closes.
pub data Screening { accepted: List<Line>, suspects: List<Suspect> }

pub fn screen(take lines: List<Line>) -> Screening {
  network = Network(lines)
  suspicions = find_suspects(network)
  var accepted = List<Line>(), suspects = List<Suspect>()
  for index, line in network.lines {
    if suspicions[index] is some(suspect) { suspects.push(suspect) } else { accepted.push(line) }
  }

  Screening { accepted, suspects }
}

// Returns an entry for each line.
fn find_suspects(network: Network) -> List<Suspect?> {
  var suspicions: List<Suspect?> = List.filled(network.lines.size, none)
  var is_set_aside = List.filled(network.lines.size, false)
  var fit = Fit(network, List.filled(network.stones.size, Offset {}))
  for step in network.sweep() {
    if step.is_first_visit { fit.place_end(step.link) }

    // The blame may fall on lines that joined earlier, and then this one gets another try.
    while not is_set_aside[step.link.line] and fit.join(network, step.link) is some(links) {
      blamed = blame.suspects(network, is_set_aside, links)
      bad_loop = walk_along(links)
      for index in blamed {
        fit.leave_out(index)
        is_set_aside[index] = true
        suspicions[index] = Suspect { line: network.lines[index], among: blamed.size, bad_loop }
      }
    }
  }

  suspicions
}
