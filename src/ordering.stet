// Chooses the order of a paged book, by setting it once on trial. Any order is safe, since
// `pages.set` keeps linked passages apart itself. This one leaves less of the paper blank.
import ./blocks
import ./book { Passage }
import ./pages { Setter }
import ./shuffle
import ./story { Language }

// Next is always the earliest waiting passage that would spoil nothing, or else the earliest.
pub fn page_order(passages: [Passage], length: pages.Length, language: Language) -> List<Size> {
  require passages.size > 0
  claim if succeeds {
    result.size == passages.size and result[0] == 0 and shuffle.is_order(result)
  }

  openings = passages.map(passage => blocks.cut(passage, 0, language)[0].height())
  var order = List.filled_by(passages.size, position => Size(position)), trial = Setter(length)
  trial.add_passage(passages, 0, language)
  for placed in 1..passages.size {
    invariant order.size == passages.size and order[0] == 0 and shuffle.is_order(order)

    // A passage is only passed over for a link to this spread, so the searches are short in all.
    passed_over = order[placed..].find_where(waiting => {
      not trial.would_spoil(passages, waiting, openings[waiting])
    }) else 0

    for at in reverse placed..placed + passed_over { order.swap(at, at + 1) }
    trial.add_passage(passages, order[placed], language)
  }

  order
}
