import random
import ./line { Line, Walk }
import ./villages { grid, with_error }

fn walk_along(links: [Link]) -> Walk {
  var walk = Walk {}
  for link in links { walk = walk.then(link.walk) }

  walk
}

// Joins the lines in order, and checks whichever answer comes: a bad loop, or a placing.
fn all_join(take lines: List<Line>) -> Bool {
  network = Network(lines)
  var fit = Fit(network, List.filled(network.stones.size, Offset {}))
  for link in network.links {
    bad_loop = fit.join(network, link) else continue
    for at, each in bad_loop { expect each.to == bad_loop[(at + 1) % bad_loop.size].from }

    expect not walk_along(bad_loop).closes()
    return false
  }

  for link in network.links {
    placed = fit.positions[link.to].minus(fit.positions[link.from])
    expect placed.minus(link.walk.offset).extent() <= link.walk.allowance
  }

  true
}

test "a field can miss by its tolerance, and no more" {
  expect all_join(with_error(grid(2, 2), (1, 2), Offset { north: -240, east: 240 }))
  expect not all_join(with_error(grid(2, 2), (1, 2), Offset { north: each(241, -241) }))
  expect not all_join(with_error(grid(2, 2), (1, 2), Offset { east: each(241, -241) }))
}

test "two fields that each close can still make a bad loop together" {
  one_off = with_error(grid(2, 3), (1, 2), Offset { east: 200 })
  expect all_join(one_off)
  expect not all_join(with_error(one_off, (2, 3), Offset { east: 200 }))
}

test "a bad loop is found exactly when trying every loop finds one" (seed: Int) {
  var rng = random.new(seed)
  lines = villages.tangle(edit rng, 9, 100 + rng.below(150))
  expect all_join(lines) == villages.bad_loops(lines).is_empty()
}
