// Finds a place for each line that satisfies a list of bounds, or shows that there's none.
import graph
import ./plan { Line }

// Why a bound has to hold. A choice is one of the guesses that a search makes as it goes.
pub type Cause = measurement(Size) | wall(Size) | choice(Size)

// Line `to` is at least this far past line `from`. The number may be negative. Its unit is the
// caller's, and is the same for all the bounds that are solved together, and for their places.
pub data Bound { from: Line, to: Line, at_least: Offset, cause: Cause }

pub type Offset = Int where -2_000_000_000 <= it <= 2_000_000_000

// A contradiction is a chain of bounds that puts a line past itself.
pub type Outcome = places(List<Int>) | contradiction(List<Bound>)

pub spec fn satisfies(places: [Int], bounds: [Bound]) -> Bool {
  every bound in bounds {
    bound.from < places.size
      and bound.to < places.size
      and places[bound.to] - places[bound.from] >= bound.at_least
  }
}

pub fn solve(line_count: Size, bounds: [Bound]) -> Outcome {
  // Bounds that can all hold are never called a contradiction.
  claim if result is :contradiction(chain) {
    every bound in chain { bounds.has(bound) }
      and every places: [Int] { not satisfies(places, chain) }
  }

  network = graph.Network.from_edges(line_count, bounds.map(bound => (bound.from, bound.to)))
    else panic("bounds are between lines of the plan")
  lines = List.filled_by(line_count, line => line)
  paths = network.bellman_ford(lines, bounds.map(bound => i32(-bound.at_least))) catch cycle {
    chain = cycle.edges.map(edge => bounds[edge])
    if not is_contradiction(chain) { panic("a negative cycle is a contradiction") }
    return :contradiction(chain)
  }

  :places(lines.map(line => -(paths.cost(line) else panic("every line is a start"))))
}

fn is_contradiction(chain: [Bound]) -> Bool {
  claim if result {
    every places: [Int] { not satisfies(places, chain) }
  } by {
    prove every places: [Int] {
      if result { not satisfies(places, chain) }
    } by {
      if result and satisfies(places, chain) { bounds_add_up(places, chain) }
    }
  }

  chain.size > 0
    and every at in 1..chain.size { chain[at - 1].to == chain[at].from }
    and chain[chain.size - 1].to == chain[0].from
    and chain.sum(bound => bound.at_least) > 0
}

proof fn bounds_add_up(places: [Int], chain: [Bound]) {
  require chain.size > 0, satisfies(places, chain)
  require every at in 1..chain.size { chain[at - 1].to == chain[at].from }
  claim places[chain[chain.size - 1].to] - places[chain[0].from]
    >= chain.sum(bound => bound.at_least)

  if chain.size > 1 { bounds_add_up(places, chain[..chain.size - 1]) }
}
