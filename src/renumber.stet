// Moves a book's passages to new positions, which several may share. Shuffling and merging both
// end with this.
part proofs/renumber

import ./book { Book, Passage, Route, are_linked, is_reachable, position_after, wording_after }

// `moved_to` has the new position of each old passage, and `kept` has an old passage for each new
// position.
pub fn renumber(original: Book, moved_to: [Size], kept: [Size]) -> Book {
  proved require is_numbering(original.passages.size, moved_to, kept)
  proved require every position, passage in original.passages {
    agree(passage, original.passages[kept[moved_to[position]]], moved_to)
  }

  claim result.passages.size == kept.size
  claim reads_the_same(original.passages, result.passages, moved_to)

  passages = kept.map(position => redirected(original.passages[position], moved_to))
  proof image_is_whole(original.passages, passages, moved_to, kept)
  Book(passages)
}

fn redirected(passage: Passage, moved_to: [Size]) -> Passage {
  claim is_redirected(passage, result, moved_to)

  Passage { wording: passage.wording, targets: passage.targets.map(target => moved_to[target]) }
}

// The first passage stays first, and no new position is left empty.
pub spec fn is_numbering(size: Int, moved_to: [Size], kept: [Size]) -> Bool {
  moved_to.size == size
    and moved_to.get(0) == 0
    and (every position in 0..size { moved_to[position] < kept.size })
    and every position in 0..kept.size {
      kept[position] < size and moved_to[kept[position]] == position
    }
}

// Both would be printed the same way.
pub spec fn agree(a: Passage, b: Passage, moved_to: [Size]) -> Bool {
  a.wording.value == b.wording.value
    and a.targets.size == b.targets.size
    and every pick in 0..a.targets.size {
      moved_to.get(a.targets[pick]) == moved_to.get(b.targets[pick])
    }
}

// From any passage, any sequence of choices reads the same before and after the move.
pub spec fn reads_the_same(before: [Passage], after: [Passage], moved_to: [Size]) -> Bool {
  moved_to.size == before.size and every start: Size {
    if start < before.size {
      every route: Route {
        wording_after(before, start, route.picks)
          == wording_after(after, moved_to[start], route.picks)
      }
    }
  }
}
