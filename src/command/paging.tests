// Books that are set in pages, with --paged.
import server/scenarios { read_file, run_command }
import /src/model/browser
import /src/model/printer
import /src/model/reader
import /src/model/tales { Tale }
import /src/model/writer
import ./helpers { expect_book, ferry, printed_book, refusal, toll, with_each_tale, with_story }

const toll_pages: [u8] = embed "../../test/paged/toll.txt"
const porch: [u8] = embed "../../test/paged/porch.story"
const porch_pages: [u8] = embed "../../test/paged/porch.txt"
const yam: [u8] = embed "../../test/paged/yam.story"
const yam_pages: [u8] = embed "../../test/paged/yam.txt"
const ferry_pages: [u8] = embed "../../test/paged/last-ferry.txt"
const doors: [u8] = embed "../../test/paged/doors.story"
const doors_pages: [u8] = embed "../../test/paged/doors.txt"

// The line of the first scene that needs the longest page, and that page's length. The titles of
// these stories always fit.
fn greatest_need(tale: Tale, unpaged: Str, edition: reader.Edition) -> (Int, Int) {
  sections = unpaged.split_text("\n\n\n").list()
  needs = edition.read_beside(tale).map((state, number) => {
    (
      printer.lines_needed(sections[if tale.title is none { number - 1 } else { number }]),
      state.scene,
    )
  })

  (lines, scene) = needs.min_by(need => (-need.0, need.1)) else panic("a book has a passage")
  (tale.source().cut_text("== s{scene}\n").0.count("\n") + 1, lines)
}

test "--paged prints the book in pages, and counts them" with scenarios {
  expect_book(toll, "--paged", toll_pages, "3 passages, 4 pages.")
}

test "a passage runs overleaf, and what it leads to waits for the next spread" with scenarios {
  expect_book(porch, "--paged --lines 10", porch_pages, "3 passages, 5 pages.")
}

test "with --paged, passages wait in the order that --seed gives" with scenarios {
  expect_book(yam, "--paged --lines 20 --seed 4", yam_pages, "10 passages, 6 pages.")
}

test "the last ferry is set in its ten pages" with scenarios {
  expect_book(ferry, "--paged", ferry_pages, "29 passages, 10 pages.")
}

test "a story that needs a longer page gets no book" with scenarios {
  with_story(doors, () => {
    expect run_command(each("story --paged --lines 11", "story --paged --lines 11 -o book"))
      == refusal(
        1,
        "story:4: 'hall' needs a page of 12 lines, which would do for the whole book. "
          + "Raise --lines, or shorten it",
      )
    expect read_file("book") is none
  })
}

test "a story that needs a longer page gets a book at the length that it was told" with scenarios {
  expect_book(doors, "--paged --lines 12", doors_pages, "3 passages, 4 pages.")
}

test "--paged gives the same refusals, even of a story that's also too tall" with scenarios {
  tall = "== a\n" + "* Go -> b\n".repeat(50) + "== b\n"
  (source, options) = each(
    ("title: Turn to 12\n{tall}", ""),
    ("{tall}Turn to 12.", ""),
    (tall, "--limit 1"),
    ("== a", "-o ./story"),
    ("== a", "-o missing/book"),
  )

  with_story(source, () => {
    refused = run_command("story {options}")
    expect refused.exit_code != 0 and run_command("story --paged {options}") == refused
  })
}

test "the pages, or the refusal, are those that a model makes from the unpaged book"
    with scenarios {
  set_time_limit(120s)
  var refused = 0, with_blank_page = 0, with_run_on = 0
  with_each_tale(writer.sound_tales(600), (index, tale) => {
    unpaged = printed_book("--seed {index}")
    edition = reader.read_edition(unpaged, tale, is_wrapped: true)
    (line, needed) = greatest_need(tale, unpaged, edition)
    if needed > 10 {
      short = run_command("story --paged --lines {10 + index % (needed - 10)}")
      expect short.exit_code == 1 and short.stdout == ""
      expect short.stderr.starts_with("turnto: story:{line}: ")
      expect short.stderr.contains(" {needed} lines")
      refused += 1
    }

    length = max(needed, 10) + [0, 0, 1, 2, 3, 5, 8, 13, 30, 100][index % 10]
    printed = run_command("story --seed {index} --paged --lines {length}")
    expect printed.stdout == printer.paged(unpaged, edition, tale.title is not none, length)
    expect printed.stderr.contains(", {printed.stdout.count("\u{c}") + 1} page")
    if printed.stdout.cut_text("— 1 —").1?.contains("\u{c}\u{c}") == true { with_blank_page += 1 }
    if printed.stdout.split('\u{c}')
        .any(page => page.lines().get(2) is some(top) and reader.heading_number(top) is none) {
      with_run_on += 1
    }
  })

  expect refused > 50 and with_blank_page > 100 and with_run_on > 50
}

test "a paged book has no spoiler and no long page, and reads as the unpaged one" with scenarios {
  set_time_limit(120s)
  var with_spoilers_before = 0
  with_each_tale(writer.sound_tales(600), (index, tale) => {
    unpaged = browser.leaf_through(printed_book(""), tale.lead(), is_paged: false)
    length = 24 + index % 40
    printed = printed_book("--seed {index} --paged --lines {length}", is_saved: index % 2 == 0)
    for page in printed.split('\u{c}') {
      expect page.count("\n") <= length and (page.is_empty() or page.ends_with("\n"))
    }

    paged = browser.leaf_through(printed, tale.lead(), is_paged: true)
    expect not browser.has_spoiler(paged)
    browser.expect_alike(unpaged, paged)
    if browser.has_spoiler(unpaged) { with_spoilers_before += 1 }
  })

  expect with_spoilers_before > 300
}
