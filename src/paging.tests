import ./helpers { complaint }
import ./parse/stories

fn texts_of(source: Str, length: pages.Length) -> List<Text> {
  story = stories.parse(source)
  edition = paginate(story, compile.compile(story, 100, 1), length)
  List.filled_by(edition.page_count(), index => edition.page_text(index))
}

fn on_short_pages(source: Str) -> List<Text> { texts_of(source, 10) }

// A title that wraps to this many lines.
fn title_of(lines: Int) -> Text { "title:{" {"o".repeat(64)}".repeat(lines)}\n" }

// A scene that needs a page of six lines more than it has choices.
fn doors(name: Str, count: Int, target: Str) -> Text {
  "== {name}\nDoors.\n" + "* Go -> {target}\n".repeat(count)
}

test "a title is alone on page 1, and page 2 is blank" {
  untitled = texts_of("== a\n-> b\n== b", 10)
  expect untitled.size == 2
  expect texts_of("title: Toll\n== a\n-> b\n== b", 10) == ["{" ".repeat(30)}Toll\n", ""] + untitled
  expect texts_of("title:\n== a\n-> b\n== b", 10) == ["", ""] + untitled
}

test "a title can fill its page, which has no running head" {
  expect texts_of("{title_of(10)}== a", 10)[0].lines().size == 10
  expect complaint(on_short_pages, "// A draft.\n{title_of(11)}== a")
    == "2: the title needs a page of 11 lines, which would do for the whole book. "
      + "Raise --lines, or shorten it"
}

test "a refusal names the first that needs the most, and not the first that doesn't fit" {
  scenes = doors("a", 5, "c") + doors("b", 7, "a") + doors("c", 7, "b")
  expect complaint(on_short_pages, scenes).starts_with("8: 'b' needs a page of 13 lines,")
  expect complaint(on_short_pages, title_of(12) + scenes)
    .starts_with("9: 'b' needs a page of 13 lines,")
  expect complaint(on_short_pages, title_of(13) + scenes)
    .starts_with("1: the title needs a page of 13 lines,")
  expect texts_of(title_of(13) + scenes, 13).size == 6
}

test "of scenes that have merged, a refusal names the first in the file" {
  source = "== a\n* Left -> c\n* Right -> b\n{doors("b", 5, "a")}{doors("c", 5, "a")}"
  expect complaint(on_short_pages, source).starts_with("4: 'b' needs a page of 11 lines,")
}

test "what no reader is shown needs no room" {
  hidden = "* Go -> a\nonly if x\n".repeat(9)
  source = "variable x: no, yes\n{doors("a", 4, "a")}{hidden}{doors("attic", 9, "a")}"
  expect texts_of(source, 10).size == 1
  expect complaint(on_short_pages, source.replace("Doors.\n", "Doors.\n* Go -> a\n"))
    .starts_with("2: 'a' needs a page of 11 lines,")
}

test "--lines isn't offered as the cure if no page is long enough" {
  expect complaint(source => texts_of(source, 40), doors("a", 194, "a"))
    .ends_with("Raise --lines, or shorten it")
  expect complaint(source => texts_of(source, 200), doors("a", 195, "a"))
    == "1: 'a' needs a page of 201 lines, which would do for the whole book. "
      + "No page is so long, so shorten it"
}
