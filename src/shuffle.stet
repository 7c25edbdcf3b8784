// Shuffles a book, so that a reader's eye doesn't fall on what happens next.
import random
import ./book { Book, Route, wording_after }
import ./renumber

// The first passage stays first.
pub fn shuffle(original: Book, seed: Int) -> Book {
  claim result.passages.size == original.passages.size
  claim if book.are_distinct(original.passages) { book.are_distinct(result.passages) }
  claim every route: Route {
    wording_after(result.passages, 0, route.picks)
      == wording_after(original.passages, 0, route.picks)
  }

  reorder(original, shuffled_order(original.passages.size, seed))
}

// `order` lists the passages' old positions.
pub fn reorder(original: Book, order: [Size]) -> Book {
  proved require order.size == original.passages.size and order[0] == 0 and is_order(order)
  claim result.passages.size == original.passages.size
  claim if book.are_distinct(original.passages) { book.are_distinct(result.passages) }
  claim every route: Route {
    wording_after(result.passages, 0, route.picks)
      == wording_after(original.passages, 0, route.picks)
  }

  moved_to = inverse(order)
  shuffled = renumber.renumber(original, moved_to, order)
  prove if book.are_distinct(original.passages) { book.are_distinct(shuffled.passages) } by {
    renumber.distinct_if_alike_share(original.passages, shuffled.passages, moved_to, order)
  }

  shuffled
}

pub spec fn is_order(order: [Size]) -> Bool {
  (every position in order { position < order.size })
    and (every position in 0..order.size {
      any listed in order { listed == position }
    })
    and every j in 0..order.size {
      every i in 0..j { order[i] != order[j] }
    }
}

fn shuffled_order(size: Size, seed: Int) -> List<Size> {
  require size > 0
  claim result.size == size and result[0] == 0 and is_order(result)

  var rest = List.filled_by(size - 1, index => Size(index + 1)), rng = random.new(seed)
  rng.shuffle(edit rest)
  [0] + rest
}

fn inverse(order: [Size]) -> List<Size> {
  proved require is_order(order)
  claim result.size == order.size
  claim every index in 0..order.size { result[order[index]] == index }
  claim every position in 0..order.size {
    result[position] < order.size and order[result[position]] == position
  }

  var indexes = List.filled(order.size, Size(0))
  for index, position in order { indexes[position] = index }

  indexes
}
