// Finds how to move the stones so that the loops' misclosures are spread most evenly.
//
// Each line is weighted by the inverse of its allowance. In a single loop, that gives each line a
// share in proportion to its allowance, which is the surveyor's compass rule.
import ./geometry { Axis, Offset }
import ./network { Link, Network, Node }

// What's left of the weighted squares, in millimetres, when more steps couldn't move a stone.
const negligible = 1e-12

// A line, as something that resists being stretched.
data Spring { from: Node, to: Node, weight: F64 }

fn spring_of(link: Link) -> Spring {
  Spring { from: link.from, to: link.to, weight: 1.0 / F64(link.walk.allowance) }
}

// Returns how far to move each node along the axis. `tree` has the first link to reach each node,
// in order, and the nodes that it starts from stay where they are.
pub fn best_moves(network: Network, tree: [Link], positions: [Offset], axis: Axis) -> List<F64> {
  springs = network.links.map(spring_of)
  var forces = List.filled(positions.size, 0.0)
  for index, link in network.links {
    miss = positions[link.from].plus(link.walk.offset).minus(positions[link.to])
    force = F64(miss.along(axis)) * springs[index].weight
    forces[link.to] += force
    forces[link.from] -= force
  }

  solve(springs, tree.map(spring_of), forces)
}

// This is the method of conjugate gradients, preconditioned by the tree, so that a long traverse
// takes no more steps than a short one.
fn solve(springs: [Spring], tree: [Spring], take forces: List<F64>) -> List<F64> {
  var moves = List.filled(forces.size, 0.0)
  var direction = moves_on_tree(tree, forces)
  var remaining = dot(forces, direction)
  while remaining > negligible {
    resistance = forces_against(springs, direction)
    stride = remaining / dot(direction, resistance)
    for node in 0..moves.size {
      moves[node] += stride * direction[node]
      forces[node] -= stride * resistance[node]
    }

    estimate = moves_on_tree(tree, forces)
    before = replace(edit remaining, dot(forces, estimate))
    carried = remaining / before
    for node, edit step in direction { step = estimate[node] + carried * step }
  }

  moves
}

fn forces_against(springs: [Spring], moves: [F64]) -> List<F64> {
  var forces = List.filled(moves.size, 0.0)
  for spring in springs {
    force = (moves[spring.to] - moves[spring.from]) * spring.weight
    forces[spring.to] += force
    forces[spring.from] -= force
  }

  forces
}

// How far the forces would move each node if the tree's lines were the only ones.
fn moves_on_tree(tree: [Spring], forces: [F64]) -> List<F64> {
  var loads = copy forces, moves = List.filled(forces.size, 0.0)
  for spring in reverse tree { loads[spring.from] += loads[spring.to] }

  for spring in tree {
    moves[spring.to] = moves[spring.from] + loads[spring.to] / spring.weight
  }

  moves
}

fn dot(a: [F64], b: [F64]) -> F64 {
  var total = 0.0
  for at, value in a { total += value * b[at] }

  total
}
