// Cuts a book that was printed without --paged into pages, as a person would: she tries each
// waiting passage on a copy of her pages, and fills a page by backing up to where it may end.
import ./reader { Edition }
import ./tales { Lead }

// `number` is the passage's in the book without pages.
data Row { number: Int, text: Text }
type Pages = List<List<Row>>

pub fn paged(unpaged: Str, edition: Edition, has_title: Bool, length: Int) -> Text {
  var sections = unpaged.split_text("\n\n\n").list(), title = "", pages: Pages = [[]]
  if has_title { (title, pages) = ("{sections.remove(0)}\n", [[], [], []]) }
  var waiting = edition.entries.keys(), new_numbers = Map<Int, Int>()
  while not waiting.is_empty() {
    next = waiting.find_where(number => {
      var trial = copy pages
      place(edit trial, number, sections[number - 1].lines(), length)
      not is_linked_at_heading(trial, number, edition)
    })

    if next is none {
      pages.grow_by(if pages.size % 2 == 0 { 2 } else { 1 }, [])
    }

    number = waiting.remove(next else 0)
    new_numbers[number] = new_numbers.size + 1
    place(edit pages, number, sections[number - 1].lines(), length)
  }

  title
    + List
      .filled_by(pages.size, at => page_text(pages[at], at + 1, new_numbers, edition.lead))
      .join("\u{c}")
}

fn place(edit pages: Pages, number: Int, lines: [Str], length: Int) {
  var start = 0
  loop {
    edit page = pages[pages.size - 1]
    gap = if page.is_empty() { 0 } else { 2 }
    var end = min(start + length - 2 - page.size - gap, lines.size)
    while end > start and not may_end_after(lines, end) { end -= 1 }
    if end > start {
      page.grow_by(gap, Row { number, text: "" })
      for line in lines[start..end] { page.push(Row { number, text: line }) }
      if end == lines.size { return }
      start = if lines[end].is_empty() { end + 1 } else { end }
    }

    expect not page.is_empty()
    pages.push([])
  }
}

fn may_end_after(lines: [Str], count: Int) -> Bool {
  above_choices = lines.find_last_where(line => line.is_empty()) else panic("that isn't a passage")
  count == lines.size or (3 <= count < above_choices and not lines[count - 1].is_empty())
}

// The shortest page that the passage could be set on.
pub fn lines_needed(section: Str) -> Int {
  lines = section.lines()
  var start = 0, most = 0
  for end in 1..=lines.size {
    if lines[start].is_empty() { start += 1 }
    if may_end_after(lines, end) { (start, most) = (end, max(most, end - start)) }
  }

  2 + most
}

fn is_linked_at_heading(pages: Pages, number: Int, edition: Edition) -> Bool {
  heading_at =
    pages.find_where(page => page.any(row => row.number == number)) else panic("it's lost")
  any at, page in pages {
    (at + 1) / 2 == (heading_at + 1) / 2 and page.any(row => {
      row.number != number
        and (edition.entries[row.number].numbers.has(number)
          or edition.entries[number].numbers.has(row.number))
    })
  }
}

fn page_text(rows: [Row], page_number: Int, new_numbers: Map<Int, Int>, lead: Lead) -> Text {
  if rows.is_empty() { return "" }
  (first, last) = (new_numbers[rows[0].number], new_numbers[rows[rows.size - 1].number])
  head = if first == last { "{first}" } else { "{first}–{last}" }
  indent = if page_number % 2 == 1 { 64 - head.char_count() } else { 0 }
  "{" ".repeat(indent)}{head}\n\n"
    + rows.map(row => "{renumbered(row.text, new_numbers, lead)}\n").join("")
}

fn renumbered(line: Str, new_numbers: Map<Int, Int>, lead: Lead) -> Text {
  if reader.heading_number(line) is some(number) {
    heading = "— {new_numbers[number]} —"
    return " ".repeat((64 - heading.char_count()) / 2) + heading
  }

  (label, number) = reader.direction(line, lead) else return line
  if label.is_empty() { return "{lead.capital} {new_numbers[number]}." }
  reader.with_dots(label, " {lead.plain} {new_numbers[number]}")
}
