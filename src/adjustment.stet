// Spreads the small errors of the accepted lines, and gives each stone its one position.
import ./fit { Fit }
import ./geometry { Offset }
import ./least_squares
import ./line { Line, whole_mm }
import ./network { Link, Network }
import ./plan { Plan, Spot }
import ./reading { Stone }

// Every loop of `lines` has to close.
pub fn adjust(take lines: List<Line>) -> Plan {
  // The plan has just these lines, as they were measured.
  claim every line in old lines { result.has_line(line.ends) }
  claim every ends, walk in result.walks {
    any line in old lines { line.ends == ends and line.walk == walk }
  }

  // A stone with no line has no position.
  claim every stone, _ in result.spots {
    any line in old lines { line.ends_at(stone) }
  }

  network = Network(lines)
  tree = network.sweep().filter(step => step.is_first_visit).map(step => step.link)
  positions = within_allowances(network, most_likely_positions(network, tree))

  var origins = List.filled_by(network.stones.size, node => node)
  for link in tree { origins[link.to] = origins[link.from] }

  var spots = Map<Stone, Spot>()
  for node, stone in network.stones {
    origin = origins[node]
    position = positions[node].minus(positions[origin])
    spots[stone] = Spot { origin: network.stones[origin], position }
  }

  Plan(spots, network.lines)
}

fn most_likely_positions(network: Network, tree: [Link]) -> List<Offset> {
  var rough = List.filled(network.stones.size, Offset {})
  for link in tree { rough[link.to] = rough[link.from].plus(link.walk.offset) }

  north = least_squares.best_moves(network, tree, rough, :north)
  east = least_squares.best_moves(network, tree, rough, :east)
  List.filled_by(rough.size, node => {
    rough[node].plus(Offset { north: whole_mm(north[node]), east: whole_mm(east[node]) })
  })
}

// Near the tolerance, least squares can give one line more than its allowance. This hands the
// excess to its neighbors, which always have room for it because every loop closes.
fn within_allowances(network: Network, take positions: List<Offset>) -> List<Offset> {
  var fit = Fit(network, positions)
  for link in network.links {
    if fit.join(network, link) is not none { panic("a bad loop got through the screening") }
  }

  fit.positions
}
