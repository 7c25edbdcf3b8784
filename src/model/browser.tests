// Leafs through a paged book. It knows nothing of how pages are filled or passages are ordered, so
// it can catch a mistake that printer.tests repeats.
import ./reader
import ./tales { Lead }

// A passage's lines below its heading, without the blank ones or a choice's dots and number.
pub data Found { lines: List<Text> = [], numbers: List<Int> = [], spreads: Set<Int> = Set() }

// The passages in the order of their numbers. A book without pages is all on one spread.
pub fn leaf_through(printed: Str, lead: Lead, is_paged: Bool) -> List<Found> {
  var found = List<Found>()
  for index, page in printed.split('\u{c}') {
    for row, line in page.lines() {
      if reader.heading_number(line) is some(number) {
        found.push(Found {})
        expect number == found.size
        continue
      }

      if line.is_empty() or (is_paged and row == 0) { continue }
      edit passage = found.last() else continue
      passage.spreads.add((index + 1) / 2)
      if reader.direction(line, lead) is some((label, number)) {
        passage.lines.push(label)
        passage.numbers.push(number)
      } else {
        passage.lines.push(line)
      }
    }
  }

  found
}

pub fn has_spoiler(found: [Found]) -> Bool {
  any at, passage in found {
    passage.numbers.any(
      number => number != at + 1 and found[number - 1].spreads.has_any(passage.spreads)
    )
  }
}

// Follows every choice in both, and expects to meet each passage of one as just one of the other.
pub fn expect_alike(a: [Found], b: [Found]) {
  var pairs = Set.of([(1, 1)]), done = 0
  while done < pairs.size {
    (in_a, in_b) = pairs.key_at(done)
    expect a[in_a - 1].lines == b[in_b - 1].lines
    for pick, number in a[in_a - 1].numbers { pairs.add((number, b[in_b - 1].numbers[pick])) }
    done += 1
  }

  expect pairs.size == a.size and a.size == b.size
  expect Set.of(pairs.map(pair => pair.1)).size == b.size
}
