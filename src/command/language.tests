// A story's own words for "turn to" and THE END.
import server/scenarios { run_command, write_file }
import /src/model/reader
import /src/model/tales { Tale }
import /src/model/writer
import ./helpers { expect_book, expect_refusal_at, ferry, printed_book, with_each_tale, with_story }

const oja: [u8] = embed "../../test/words/oja.story"
const oja_book: [u8] = embed "../../test/words/oja.txt"
const kasuwa: [u8] = embed "../../test/words/kasuwa.story"
const kasuwa_book: [u8] = embed "../../test/words/kasuwa.txt"
const danfo: [u8] = embed "../../test/words/danfo.story"
const danfo_book: [u8] = embed "../../test/words/danfo.txt"
const oja_paged: [u8] = embed "../../test/words/oja-paged.story"
const oja_paged_book: [u8] = embed "../../test/words/oja-paged.txt"
const karshe: [u8] = embed "../../test/words/karshe.story"
const karshe_book: [u8] = embed "../../test/words/karshe.txt"

test "a story can give its own words for 'turn to' and THE END" with scenarios {
  expect_book(oja, "", oja_book)
}

test "own words follow the tab with --no-wrap, and in a scene their line is prose" with scenarios {
  expect_book(kasuwa, "--no-wrap", kasuwa_book)
}

test "wide words for 'turn to' make the labels wrap sooner" with scenarios {
  expect_book(danfo, "", danfo_book)
}

test "a paged book has the story's own words" with scenarios {
  expect_book(oja_paged, "--paged --lines 12", oja_paged_book, "3 passages, 6 pages.")
}

test "braces in a story's own words are printed, and what isn't given stays in English"
    with scenarios {
  expect_book(karshe, "", karshe_book)
}

test "own words that are given twice, too wide or empty stop the book" with scenarios {
  (source, line) = each(
    ("turn to: lọ sí\nthe end: ÒPIN\nturn to: je zuwa\n== a\nA.\n", 3),
    ("title: Danfo\nturn to: abeg waka go that one\n== a\nA.\n* Go -> b\n== b\nB.\n", 2),
    ("turn to: lọ sí\nthe end:\n== a\nA.\n", 2),
  )

  with_story(source, () => expect_refusal_at(line))
}

test "own words change no passage's number, and no choice's destination" with scenarios {
  set_time_limit(120s)
  var with_more_lines = 0
  with_each_tale(writer.sound_tales(400), (index, tale) => {
    is_wrapped = index % 4 != 0
    options = if is_wrapped { "--seed {index}" } else { "--seed {index} --no-wrap" }
    plain = Tale { ..tale, turn_to: none, the_end: none }
    worded = Tale {
      ..tale,
      turn_to: writer.leads[index % writer.leads.size],
      the_end: writer.endings[index % writer.endings.size],
    }

    editions = [plain, worded].map(version => {
      write_file("story", version.source())
      reader.read_edition(printed_book(options), version, is_wrapped)
    })

    (before, after) = (editions[0].entries, editions[1].entries)
    expect after.size == before.size
    for number, entry in before {
      expect after[number].sight == entry.sight and after[number].numbers == entry.numbers
    }

    if before.any((number, entry) => after[number].lines > entry.lines) { with_more_lines += 1 }
  })

  expect with_more_lines > 10
}

test "giving the English as a story's own words changes nothing" with scenarios {
  options = each("", "--no-wrap", "--paged")
  with_story(ferry, () => {
    usual = run_command("story {options}")
    write_file("story", concat(["turn to: turn to\nthe end: THE END\n", ferry]))
    expect usual.exit_code == 0 and run_command("story {options}") == usual
  })
}
