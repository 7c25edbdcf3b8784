// From a story to its book. The claims here, and those on Book, are the promises of SPEC.md.
import ./book { Book, Route }
import ./costs { Cost }
import ./explore { Exploration, Limit, Stuck, TooManySituations }
import ./layout
import ./meaning
import ./merge
import ./shuffle
import ./story { Story }

pub data Compiled { book: Book, lines: Int, costs: List<Cost>, explored: Exploration }

pub fn compile(story: Story, limit: Limit, seed: Int) -> Compiled {
  // Any sequence of choices reads the same in the book as in the story, and one that the story
  // doesn't offer can't be made in the book.
  claim if succeeds {
    every route: Route {
      meaning.is_seen_after(
        book.wording_after(result.book.passages, 0, route.picks),
        story,
        route.picks,
      )
    }
  }

  // No paper is spent on two passages that read alike from there on.
  claim if succeeds { book.are_distinct(result.book.passages) }

  // A story gets a book unless a reader could meet a mistake or it's over the limit, and a refusal
  // gives a true reason.
  claim succeeds == (meaning.is_sound(story) and meaning.is_within(story, limit))
  claim if fails Stuck(_) { not meaning.is_sound(story) }
  claim if fails TooManySituations(_) { not meaning.is_within(story, limit) }

  // The book is never longer than the limit.
  claim if succeeds { result.book.passages.size <= limit }

  claim if succeeds { costs.is_ranking(result.costs, story, result.lines) }

  explored = explore.explore(story, limit)
  merged = merge.merge(explored.draft)
  language = story.language()
  heights = merged.book.passages.map(passage => layout.passage_height(passage, language))
  Compiled {
    book: shuffle.shuffle(merged.book, seed),
    lines: heights.sum(),
    costs: costs.variable_costs(story, explored.situations, merged.moved_to, heights),
    explored,
  }
}
