// Passage numbers that the writer typed. src/typed_numbers.tests has the wordings that count.
import server/scenarios { run_command, write_file }
import /src/model/numbers
import /src/model/reader
import /src/model/writer
import ./helpers { expect_refusal_at, on_the_road, printed_book, with_each_tale, with_story }

test "a typed number in a scene stops the book" with scenarios {
  with_story(on_the_road("The road forks. Turn to 12."), () => expect_refusal_at(5))
}

test "a typed number in the title stops the book" with scenarios {
  with_story("// A draft.\ntitle: Turn to 12\n== a", () => expect_refusal_at(2))
}

test "a typed number after the story's own words stops the book" with scenarios {
  with_story("turn to: lọ sí\n{on_the_road("Ọ̀nà pín. Lọ sí 12.")}", () => expect_refusal_at(6))
}

test "an invisible mark doesn't hide a typed passage number" with scenarios {
  typed = each("\u{200e}— 1 —", "— 1 —\u{200e}", "—\u{ad} 1 —")
  with_story("== a\nOne.\n* Go -> b\n== b\nTwo.\n\n{typed}\n\nThree.\n", () => {
    expect_refusal_at(4)
    write_file("story", "the end: {typed}\n== a\nOne.\n")
    expect_refusal_at(1)
  })
}

test "a story is refused exactly when a reader could be shown a typed number" with scenarios {
  set_time_limit(120s)
  var refused = 0, hidden = 0
  with_each_tale(writer.sound_tales(400), (seed, plain) => {
    numbered = numbers.with_typed_number(plain, seed)
    write_file("story", numbered.tale.source())
    if numbered.can_be_seen {
      expect_refusal_at(numbered.line)
      refused += 1
    } else {
      printed = printed_book("--no-wrap")
      _ = reader.read_edition(printed, plain, is_wrapped: false).read_beside(numbered.tale)
      hidden += 1
    }
  })

  expect refused > 100 and hidden > 100
}

test "an English number in the title is named before a mistake below it" with scenarios {
  with_story("title: Turn to 12\n== a\nOne.\n* Go -> nowhere\n", () => {
    expect_refusal_at(1)
    expect run_command("story").stderr.contains("the title says to turn to a number")
  })
}

test "a number after own words in the title is named before one below it" with scenarios {
  with_story("title: Lọ sí 12\nturn to: lọ sí\n== a\nOne.\n\n— 2 —\n", () => {
    expect_refusal_at(1)
    expect run_command("story").stderr.contains("this line says to turn to a number")
  })
}
