import random
import ./villages

test "lines are joined at their stones, in both directions" {
  network = Network([villages.line_of(7, 30, 5, 0), villages.line_of(2, 30, 0, 8)])
  expect network.stones == [2, 7, 30]
  expect network.exits[2].map(link => (link.to, link.walk.offset.north)) == [(1, -5), (0, 0)]
}

test "a sweep follows each line once, and reaches each stone at most once" (seed: Int) {
  var rng = random.new(seed)
  network = Network(villages.tangle(edit rng, 12, 0))
  steps = network.sweep()
  expect steps.map(step => step.link.line).sorted() == network.links.map(link => link.line)

  var seen = Set<Node>()
  for step in steps {
    seen.add(step.link.from)
    expect step.is_first_visit == seen.add(step.link.to)
  }
}
