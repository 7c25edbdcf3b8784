// Spaces and marks that can't be seen. typed_numbers.tests has those in a typed number.
import server/scenarios { run_command, write_file }
import /src/model/marks
import /src/model/reader
import /src/model/writer
import ./helpers {
  expect_book, expect_refusal_at, on_the_road, printed_book, refusal, with_each_tale, with_story,
}

// Every kind of space in Unicode that doesn't end a line, and the three that have no width.
const odd_spaces =
  "\t\u{a0}\u{1680}\u{2000}\u{2001}\u{2002}\u{2003}\u{2004}\u{2005}\u{2006}\u{2007}"
    + "\u{2008}\u{2009}\u{200a}\u{202f}\u{205f}\u{3000}\u{200b}\u{2060}\u{feff}"

test "a no-break space isn't taken for a choice's words" with scenarios {
  label = "\{if x}Pay\{end}\u{a0}\{if x}and bow\{end}"
  with_story("variable x: no, yes\n== a\n* {label} -> b\n* Go -> b\n== b", () => {
    expect run_command("story")
      == refusal(1, "story:2: 'a' offers a choice that has no words beside another choice")
  })
}

test "a spare no-break space doesn't keep two passages apart" with scenarios {
  fork = "variable x: no, yes\n== a\n* Left -> b\n* Right -> b\nset x to yes"
  with_story("{fork}\n== b\n\{if x}It rains.\u{a0}\{else}It rains.\{end}", () => {
    expect run_command("story").stderr.starts_with("2 scenes, 3 situations, 2 passages")
  })
}

test "spare spaces of any kind change nothing, in a book, a report or a refusal" with scenarios {
  set_time_limit(120s)
  kinds = odd_spaces.char_list()
  with_each_tale(writer.random_tales(200), (index, tale) => {
    plain = run_command("story")
    odd = kinds[index % kinds.size]
    write_file("story", tale.source().replace(" ", "{odd} {odd}").replace("\n", "{odd}\n{odd}"))
    expect run_command("story") == plain
  })
}

test "an invisible mark doesn't hide a comment, though prose keeps its marks" with scenarios {
  expect_book(
    "== a\n\u{200e}One.\n\u{200e}// fix this\n* Go -> b\n== b\nTwo.\n",
    "--no-wrap",
    "— 1 —\n\n\u{200e}One.\n\nGo\tturn to 2\n\n\n— 2 —\n\nTwo.\n\nTHE END\n\n\n",
  )
}

test "an invisible mark doesn't hide an instruction that's out of place" with scenarios {
  with_story(on_the_road("You wade in.\n\u{200e}set wet to yes"), () => expect_refusal_at(7))
}

test "with a mark before every line, a story reads the same but for the marks" with scenarios {
  set_time_limit(120s)
  samples = marks.samples()
  var with_marks_kept = 0
  with_each_tale(writer.sound_tales(200), (index, tale) => {
    mark = "{samples[index % samples.size]}"
    write_file("story", marks.before_each_line(tale.source(), mark))
    printed = printed_book("--no-wrap")
    _ = reader.read_edition(printed.replace(mark, ""), tale, is_wrapped: false).read_beside(tale)
    if printed.contains("{mark}Rain") { with_marks_kept += 1 }
  })

  expect with_marks_kept > 100
}
