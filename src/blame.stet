// Narrows a bad loop down to the lines that it shares with the other bad loops.
//
// A detour is another way between two of the loop's stones, and it splits the loop into two smaller
// ones. If one of those closes and the other doesn't, the blunder is on the side that doesn't.
import ./line { Walk }
import ./network { LineIndex, Link, Network, Node }

// Returns the lines of `bad_loop` that could hold its blunder, of which there's at least one.
// Detours keep off the lines that are set aside.
pub fn suspects(network: Network, is_set_aside: [Bool], bad_loop: [Link]) -> List<LineIndex> {
  claim every index in result {
    any link in bad_loop { link.line == index }
  }

  // A crew is never sent back to just the lines that have been confirmed, while the loop has
  // others.
  claim result.any(index => network.lines.get(index)?.is_confirmed == false)
    or result == bad_loop.map(link => link.line)

  var from_start: List<Walk> = [Walk {}]
  for at, link in bad_loop { from_start.push(from_start[at].then(link.walk)) }

  whole = from_start[bad_loop.size]
  var places = List.filled_by(bad_loop.size, at => at)
  for detour in detours(network, is_set_aside, bad_loop) {
    bypassed = without(from_start[detour.to], from_start[detour.from])
    bypassed_closes = bypassed.then(detour.walk.reversed()).closes()
    rest_closes = without(whole, bypassed).then(detour.walk).closes()
    if bypassed_closes == rest_closes { continue }
    places.retain(at => (detour.from <= at < detour.to) == rest_closes)
  }

  // Blunders that cancel out can clear every line, or point at good ones. If those have since been
  // confirmed, sending a crew back to just them would never end, so the whole loop is suspect.
  shared = places.map(at => bad_loop[at].line)
  if shared.any(index => not network.lines[index].is_confirmed) { return shared }
  bad_loop.map(link => link.line)
}

fn without(whole: Walk, part: Walk) -> Walk {
  Walk { offset: whole.offset.minus(part.offset), allowance: whole.allowance - part.allowance }
}

// `from` and `to` are places on the loop, and `from` is the earlier.
data Detour { from: Int, to: Int, walk: Walk }

// The way to a stone from the nearest place on the loop.
data Trail { place: Int, walk: Walk }

// Searching the whole village for each of thousands of bad loops takes too long. Missing a distant
// detour can only make the list longer.
fn stones_to_search(bad_loop: [Link]) -> Int { 2_000 + 10 * bad_loop.size }

// Spreads out from all of the loop's stones at once, and has a detour wherever two trails meet.
// Only the first is kept for each pair of places, since a longer one has a looser tolerance and is
// likelier to hold a blunder of its own.
fn detours(network: Network, is_set_aside: [Bool], bad_loop: [Link]) -> List<Detour> {
  var is_barred = copy is_set_aside, queue = Deque<Node>()
  var trails: List<Trail?> = List.filled(network.stones.size, none)
  for place, link in bad_loop {
    is_barred[link.line] = true
    trails[link.from] = Trail { place, walk: Walk {} }
    queue.push_back(link.from)
  }

  var found = List<Detour>(), pairs = Set<(Int, Int)>()
  for _ in 0..stones_to_search(bad_loop) {
    node = queue.pop_front() else break
    trail = trails[node] else panic("a stone is queued once it has a trail")
    for link in network.exits[node] {
      if is_barred[link.line] { continue }
      if trails[link.to] is some(other) {
        if trail.place < other.place and pairs.add((trail.place, other.place)) {
          walk = trail.walk.then(link.walk).then(other.walk.reversed())
          found.push(Detour { from: trail.place, to: other.place, walk })
        }
      } else {
        trails[link.to] = Trail { place: trail.place, walk: trail.walk.then(link.walk) }
        queue.push_back(link.to)
      }
    }
  }

  found
}
