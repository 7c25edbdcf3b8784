import ./helpers { passage_of }
import ./story { english }

// Each page's lines, without their margins or dots.
fn set_out(passages: [Passage], length: Length) -> List<Text> {
  pages = set(passages, length, english)
  List.filled_by(pages.size, index => {
    page_text(pages[index], index).lines().map(line => line.cut_text(" ..").0.trim()).join("|")
  })
}

test "a page takes as much as fits, and blank lines at a break are dropped" {
  endings = [passage_of("A"), passage_of("B")]
  expect set_out(endings, 14) == ["1–2||— 1 —||A||THE END|||— 2 —||B||THE END"]
  expect set_out(endings, 13) == ["1||— 1 —||A||THE END", "2||— 2 —||B||THE END"]
}

test "a passage may run over several pages, and is in the head of each" {
  expect set_out([passage_of("A\nB\nC\nD\nE\nF\nG\nH\nI\nJ\nK"), passage_of("Y\nZ")], 10) == [
    "1||— 1 —||A||B||C",
    "1||D||E||F||G",
    "1||H||I||J",
    "1–2||K||THE END|||— 2 —||Y",
    "2||Z||THE END",
  ]
}

test "the head is on the right of the first page, and on the left of the next" {
  page = blocks.cut(passage_of("A"), 0, english)
  expect page_text(page, 0).starts_with(" ".repeat(63) + "1\n\n")
  expect page_text(page, 1).starts_with("1\n\n")
}

test "lines that stay together have to fit below the head" {
  doors = [passage_of("Doors.", List.filled(6, Size(0)))]
  expect set(doors, 12, english).size == 1
  expect set(doors, 11, english) fails TooTall {}
}

fn heads(passages: [Passage], length: Length) -> List<Text> {
  set_out(passages, length).map(page => "{page.cut('|').0}")
}

test "linked passages never share a spread, whichever leads to the other" {
  chain = [passage_of("A", [1]), passage_of("B", [2]), passage_of("C")]
  expect heads(chain, 40) == ["1", "2", "", "3"]
  expect heads([passage_of("A"), passage_of("B", [0])], 40) == ["1", "2"]
}

test "a link to the facing page counts, and one to the page overleaf doesn't" {
  (a, b) = (passage_of("A"), passage_of("B"))
  expect heads([a, b, passage_of("C", [1])], 10) == ["1", "2", "", "3"]
  expect heads([a, b, passage_of("C", [0])], 10) == ["1", "2", "3"]
}

test "a passage is on every spread that it runs over" {
  expect heads([passage_of("A\nB\nC\nD", [1]), passage_of("E")], 10) == ["1", "1", "", "2"]
}

test "a passage that leads to itself is fine" {
  expect heads([passage_of("A\nB", [0]), passage_of("C", [1])], 40) == ["1–2"]
}
