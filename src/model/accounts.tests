// Works out what each variable costs from a printed book, by comparing every pair of states. The
// rules are those in README.md and NOTES.md.
import ./memory
import ./reader { Edition }
import ./tales { State, Tale }

pub data Charge { variable: Text, passages: Int, lines: Int, worst_scene: Text? }

// Each passage starts in a pile of its own, and copies that can't be told apart are piled together.
type Piles = List<List<Int>>

// `found_at` has the number of each state's passage. A variable is charged for what forgetting it
// saves, either by itself or after those that are declared later, whichever is more.
pub fn charges(tale: Tale, edition: Edition, found_at: Map<State, Int>) -> List<Charge> {
  apart = edition.entries.keys().map(number => List.filled(1, number))
  var found = List<Charge>(), shared_piles = copy apart
  for variable in reverse 0..tale.variables.size {
    var own_piles = copy apart
    alone = charge(tale, variable, edition, found_at, edit own_piles, other => other != variable)
    in_turn =
      charge(tale, variable, edition, found_at, edit shared_piles, other => other < variable)
    found.push(if in_turn.lines > alone.lines { in_turn } else { alone })
  }

  found.reversed()
}

// Only the longest passage in a pile would still have to be printed.
fn length(piles: Piles, edition: Edition) -> Int {
  piles.sum(pile => pile.map(number => edition.entries[number].lines).sorted()[pile.size - 1])
}

fn charge(
  tale: Tale,
  variable: Int,
  edition: Edition,
  found_at: Map<State, Int>,
  edit piles: Piles,
  is_remembered: fn(Int) -> Bool,
) -> Charge {
  length_before = length(piles, edition)
  var by_scene = List.filled(tale.scenes.size, 0)
  for scene in 0..tale.scenes.size {
    copies = found_at.filter((state, _) => state.scene == scene)
    for (a, b) in confused(copies, deciding_variables(tale, scene, copies).filter(is_remembered)) {
      touched = piles.filter(pile => pile.has(a) or pile.has(b))
      piles.retain(pile => not touched.has(pile))
      piles.push(touched.flat_map(pile => pile))
      by_scene[scene] += touched.size - 1
    }
  }

  worst = by_scene.find_where(count => count > 0 and by_scene.all(other => other <= count))
  Charge {
    variable: tale.variables[variable].name,
    passages: by_scene.sum(),
    lines: length_before - length(piles, edition),
    worst_scene: worst.map(scene => "s{scene}"),
  }
}

// The pairs of different passages that these variables don't tell apart.
fn confused(copies: Map<State, Int>, known: [Int]) -> Set<(Int, Int)> {
  var pairs = Set<(Int, Int)>()
  for first, a in copies {
    for second, b in copies {
      if a < b and known.all(at => first.values[at] == second.values[at]) { pairs.add((a, b)) }
    }
  }

  pairs
}

// Those that may still be consulted, less any that the others make redundant, from the last.
fn deciding_variables(tale: Tale, scene: Int, copies: Map<State, Int>) -> List<Int> {
  var deciding = List<Int>()
  for variable in 0..tale.variables.size {
    if memory.may_be_consulted(tale, scene, variable) { deciding.push(variable) }
  }

  for variable in deciding.reversed() {
    others = deciding.filter(other => other != variable)
    if confused(copies, others).is_empty() { deciding = others }
  }

  deciding
}
