// From a compiled story to its pages, for --paged.
import ./blocks
import ./book { Book, Route, wording_after }
import ./compile { Compiled }
import ./explore { Exploration }
import ./layout
import ./ordering
import ./pages { Page, TooTall }
import ./play { Wording }
import ./shuffle
import ./story { Mistake, Story }

// `front` has the text of the pages before the passages, which are numbered as in `book`.
pub data Edition { front: List<Text>, book: Book, pages: List<Page> }

pub fn paginate(story: Story, compiled: Compiled, length: pages.Length) -> Edition {
  // Any sequence of choices reads as it did, and there's still no passage to spare.
  claim if succeeds {
    every route: Route {
      wording_after(result.book.passages, 0, route.picks)
        == wording_after(compiled.book.passages, 0, route.picks)
    }
  }

  claim if succeeds { result.book.passages.size == compiled.book.passages.size }
  claim if succeeds and book.are_distinct(compiled.book.passages) {
    book.are_distinct(result.book.passages)
  }

  claim if succeeds { pages.has_no_spoiler(result.pages, result.book.passages) }

  // The pages have the title, and then every passage whole, once and in order.
  claim if succeeds {
    match story.title {
      some(title) => result.front == [layout.title_page(title.text), ""]
      none => result.front.size == 0
    }
  }

  claim if succeeds {
    pages.all_blocks(result.pages)
      == pages.blocks_of(result.book.passages, result.book.passages.size, story.language())
  }

  // No page has too many lines, as it's printed.
  claim if succeeds {
    every text in result.printed_pages() { pages.line_count(text.bytes) <= length }
  }

  language = story.language()
  front: List<Text> = if story.title is some(title) {
    [layout.title_page(title.text), ""]
  } else {
    []
  }

  {
    if front.any(page => layout.height(page) > length) { fail TooTall {} }
    order = ordering.page_order(compiled.book.passages, length, language)
    ordered = shuffle.reorder(compiled.book, order)
    Edition { front, pages: pages.set(ordered.passages, length, language), book: ordered }
  } catch TooTall(_) {
    fail refusal(story, compiled.explored)
  }
}

pub fn Edition.page_count(self) -> Int { @front.size + @pages.size }

// Each page's text, with a form feed before all but the first.
pub fn Edition.printed_pages(self) -> List<Text> {
  claim result.size == @front.size + @pages.size
  claim every index, text in result { text.bytes == printed_page(self, index) }

  List.filled_by(@page_count(), index => {
    if index == 0 { @page_text(index) } else { "\u{c}" + @page_text(index) }
  })
}

fn Edition.page_text(self, index: Size) -> Text {
  if index < @front.size { return @front[index] }
  pages.page_text(@pages[index - @front.size], index - @front.size)
}

spec fn printed_page(edition: Edition, index: Int) -> [u8] {
  form_feed = if index > 0 { "\u{c}" } else { "" }
  if edition.front.get(index) is some(text) { return form_feed.bytes + text.bytes }
  at = index - edition.front.size
  page = edition.pages.get(at) else return []
  form_feed.bytes + pages.printed_page(page, at)
}

// The lines that a page must have for the title or scene at a line of the story's file.
data Need { lines: Int, line: Int, name: Text }

// Names the first title or scene that needs the longest page.
fn refusal(story: Story, explored: Exploration) -> Mistake {
  var needs = List<Need>()
  if story.title is some(title) {
    lines = layout.height(layout.title_page(title.text))
    needs.push(Need { lines, line: title.line, name: "the title" })
  }

  for scene, lines in lines_by_scene(story, explored) {
    needs.push(Need { lines, line: story.scenes[scene].line, name: "'{story.scenes[scene].name}'" })
  }

  most = needs.min_by(need => (-need.lines, need.line)) else panic("a story has a scene")
  Mistake {
    line: most.line,
    message: "{most.name} needs a page of {most.lines.with_noun("line", "lines")}, "
      + "which would do for the whole book. "
      + if pages.Length.of(most.lines) is none {
        "No page is so long, so shorten it"
      } else {
        "Raise --lines, or shorten it"
      },
  }
}

// This goes by the draft, since a passage of the book can stand for several scenes.
fn lines_by_scene(story: Story, explored: Exploration) -> List<Int> {
  language = story.language()
  var by_scene = List.filled(story.scenes.size, 0), by_wording = Map<Frozen<Wording>, Int>()
  for position, passage in explored.draft.passages {
    lines = by_wording.get_or_insert_by(passage.wording, () => {
      blocks.cut(passage, position, language).map(pages.lines_needed).max()
        else panic("a passage has a block")
    })

    scene = explored.situations[position].scene
    by_scene[scene] = max(by_scene[scene], lines)
  }

  by_scene
}
