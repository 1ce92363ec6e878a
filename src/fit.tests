import random
import ./line { Line, Walk }
import ./loops
import ./villages { grid, with_error }

fn walk_along(links: [Link]) -> Walk {
  var walk = Walk {}
  for link in links { walk = walk.then(link.walk) }

  walk
}

// Joins the lines in order, and checks whichever answer comes: a bad loop, or a placing.
fn all_join(take lines: List<Line>) -> Bool {
  network = Network(lines)
  var fit = Fit(network, List.filled(network.stones.size, Offset {}))
  for link in network.links {
    bad_loop = fit.join(network, link) else continue
    for at, each in bad_loop { expect each.to == bad_loop[(at + 1) % bad_loop.size].from }

    expect not walk_along(bad_loop).closes()
    return false
  }

  for link in network.links {
    placed = fit.positions[link.to].minus(fit.positions[link.from])
    expect placed.minus(link.walk.offset).extent() <= link.walk.allowance
  }

  true
}

test "a field can miss by its tolerance, and no more" {
  expect all_join(with_error(grid(2, 2), (1, 2), Offset { north: -240, east: 240 }))
  expect not all_join(with_error(grid(2, 2), (1, 2), Offset { north: each(241, -241) }))
  expect not all_join(with_error(grid(2, 2), (1, 2), Offset { east: each(241, -241) }))
}

test "two fields that each close can still make a bad loop together" {
  one_off = with_error(grid(2, 3), (1, 2), Offset { east: 200 })
  expect all_join(one_off)
  expect not all_join(with_error(one_off, (2, 3), Offset { east: 200 }))
}

test "a bad loop is found exactly when trying every loop finds one" (seed: Int) {
  var rng = random.new(seed)
  lines = villages.tangle(edit rng, 9, 100 + rng.below(150))
  expect all_join(lines) == villages.bad_loops(lines).is_empty()
}

test "as lines come and go, those that have joined always fit" (seed: Int) {
  var rng = random.new(seed), lines = villages.tangle(edit rng, 20, 200)

  // Errors of whole allowances leave many ways around with the very same slack.
  if rng.chance(0.5) {
    lines = grid(4, 4)
    for edit line in lines { line.walk.offset.north += 60 * (rng.below(5) - 2) }
  }

  network = Network(lines)
  var fit = Fit(network, network.stones.map(_ => villages.random_offset(edit rng, 1_000)))
  for _ in 0..100 {
    link = rng.choice(network.links) else return
    fit.leave_out(link.line)
    before = copy fit.has_joined
    if fit.join(network, link) is some(bad_loop) {
      expect loops.misclosure(bad_loop.map(step => network.leg(step))) is not none
      expect bad_loop[0].line == link.line and bad_loop[1..].all(step => fit.has_joined[step.line])
      expect fit.has_joined == before
    }

    for joined in network.links.filter(each => fit.has_joined[each.line]) {
      placed = fit.positions[joined.to].minus(fit.positions[joined.from])
      expect placed.minus(joined.walk.offset).extent() <= joined.walk.allowance
    }
  }
}
