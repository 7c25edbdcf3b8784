// Passages that refer to each other by position. The reader starts at the first.
import ./play { Wording }

// Each label has the position of the passage that it leads to. The wording is shared, since a scene
// may have many copies that differ only in where they lead.
pub data Passage { wording: Frozen<Wording>, targets: List<Size> }

pub type Book { pub readonly passages: List<Passage> }
  claim @passages.size > 0
  // Every choice leads to a passage that exists.
  claim are_linked(@passages)
  // Some choices lead from the first passage to each of the others.
  claim every position in 0..@passages.size { is_reachable(@passages, position) }

pub fn Book.new(take passages: List<Passage>) -> Book {
  proved require passages.size > 0 and are_linked(passages)
  proved require every position in 0..passages.size { is_reachable(passages, position) }

  Book { passages }
}

pub spec fn are_linked(passages: [Passage]) -> Bool {
  every passage in passages {
    passage.targets.size == passage.wording.labels.size
      and every target in passage.targets { target < passages.size }
  }
}

// What a reader chose at each step, as a position among the choices on offer.
pub spec data Route { picks: List<Int> }

// Where a reader is after making these choices, or none if one of them wasn't on offer.
pub spec fn position_after(passages: [Passage], start: Size, picks: [Int]) -> Size? {
  pick = picks.last() else return start
  from = try position_after(passages, start, picks[..picks.size - 1])
  (try passages.get(from)).targets.get(pick)
}

// What that reader then sees.
pub spec fn wording_after(passages: [Passage], start: Size, picks: [Int]) -> Wording? {
  (try passages.get(try position_after(passages, start, picks))).wording.value
}

pub spec fn is_reachable(passages: [Passage], position: Int) -> Bool {
  any route: Route {
    position_after(passages, 0, route.picks) is some(end) and end == position
  }
}

// No sequence of choices, however long, tells these two passages apart.
pub spec fn read_alike(passages: [Passage], a: Size, b: Size) -> Bool {
  every route: Route {
    wording_after(passages, a, route.picks) == wording_after(passages, b, route.picks)
  }
}

pub spec fn are_distinct(passages: [Passage]) -> Bool {
  every a: Size {
    every b: Size {
      if a < b < passages.size { not read_alike(passages, a, b) }
    }
  }
}

proof fn route_reaches(passages: [Passage], route: Route) {
  claim if position_after(passages, 0, route.picks) is some(end) { is_reachable(passages, end) }
}

pub proof fn targets_are_reachable(passages: [Passage], from: Int) {
  require 0 <= from < passages.size and is_reachable(passages, from)
  claim every target in passages[from].targets { is_reachable(passages, target) }

  prove every pick, target in passages[from].targets { is_reachable(passages, target) } by {
    prove every route: Route {
      if position_after(passages, 0, route.picks) is some(end) and end == from {
        is_reachable(passages, target)
      }
    } by {
      route_reaches(passages, Route { picks: route.picks + [pick] })
    }
  }
}
