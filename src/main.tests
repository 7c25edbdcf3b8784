// These tests run the real main on a simulated machine.
import server/scenarios { CommandResult, check_all_or_nothing, read_file, run_command, write_file }
import ./model/accounts
import ./model/memory
import ./model/reader
import ./model/writer
import ./command/helpers {
  ferry, knock, knock_book, printed_book, refusal, toll, with_each_tale, with_story,
}

test "prints the book, or saves it" with scenarios {
  with_story(knock, () => {
    printed = run_command("story --no-wrap")
    expect printed.exit_code == 0 and printed.stdout == knock_book
    expect run_command("story --no-wrap -o book") == CommandResult { stderr: printed.stderr }
    expect read_file("book") == knock_book
    expect run_command("story").stdout.contains("  * Knock ....")
  })
}

test "the example in README.md" with scenarios {
  with_story(ferry, () => {
    expect run_command("story -o book").stderr.lines() == [
      "9 scenes, 30 situations, 29 passages, about 6.8 pages.",
      "",
      "Variable  Extra pages  Extra passages  Most copied scene",
      "opened            2.3              10  road",
      "trust             2.0               9  road",
      "coins             1.0               4  road",
      "ẹ̀wà               0.0               0  -",
    ]
  })
}

test "says what each variable costs" with scenarios {
  source = """
    variable hat: no, yes
    variable trust: low, high
    == door
    * Knock -> hall
      set trust to high
    * Barge in -> hall
    == hall
    A hall.
    -> room
    == room
    Her trust is \{trust}.
    """

  with_story(source, () => {
    expect run_command("story").stderr.lines() == [
      "3 scenes, 5 situations, 5 passages, about 0.8 pages.",
      "",
      "Variable  Extra pages  Extra passages  Most copied scene",
      "trust             0.3               2  hall",
      "hat               0.0               0  -",
    ]
  })
}

test "a warning doesn't stop the book" with scenarios {
  with_story("{knock}\n== attic", () => {
    printed = run_command("story --no-wrap")
    expect printed.exit_code == 0 and printed.stdout == knock_book
    expect printed.stderr.starts_with("warning: story:7: no reader can reach 'attic'\n")
  })
}

test "whatever fails, the saved book is the old one or the new one" with scenarios {
  with_story(knock, () => {
    write_file("book", "the last edition")
    check_all_or_nothing("story -o book")
  })
}

test "trouble with the command line or the files" with scenarios {
  with_story(knock, () => {
    expect run_command("missing") == refusal(2, `"missing": no such file or folder`)
    expect run_command("story --limit 0").exit_code == 2
    expect run_command("story -o missing/book").exit_code == 3
    expect run_command("story -o ./story") == refusal(2, "the book would overwrite the story")
    expect read_file("story") == knock
  })
}

test "--seed decides the order of the passages, and not the report" with scenarios {
  with_story(ferry, () => {
    usual = run_command("story")
    expect run_command("story --seed 1") == usual
    var books = Set.of([usual.stdout])
    for seed in [0, 2, -2, Int.min_value(), Int.max_value()] {
      shuffled = run_command("story --seed {seed}")
      expect shuffled.exit_code == 0 and shuffled.stderr == usual.stderr
      expect run_command("story --seed {seed}") == shuffled
      books.add(shuffled.stdout)
    }

    expect books.size == 6
    expect run_command("story --seed soon").exit_code == 2
  })
}

test "the printed book reads as the story does, and has no passage to spare" with scenarios {
  set_time_limit(120s)
  var with_copies = 0, with_merges = 0, with_wrapped_text = 0, with_wrapped_label = 0
  with_each_tale(writer.sound_tales(600), (index, tale) => {
    is_wrapped = index % 3 != 0
    options = if is_wrapped { "--seed {index}" } else { "--seed {index} --no-wrap" }
    printed = printed_book(options, is_saved: index % 2 == 0)
    edition = reader.read_edition(printed, tale, is_wrapped)

    found_at = edition.read_beside(tale)
    expect Set.of(found_at.values()) == Set.of(edition.entries.keys())
    expect edition.alike_pairs().all(((a, b)) => a == b)
    if edition.entries.size > tale.scenes.size { with_copies += 1 }
    if edition.entries.size < memory.situations(tale).size { with_merges += 1 }
    if printed.contains("folded,\nas she said") { with_wrapped_text += 1 }
    if printed.contains("almond\n    tree") { with_wrapped_label += 1 }
  })

  expect with_copies > 75 and with_merges > 150
  expect with_wrapped_text > 10 and with_wrapped_label > 10
}

fn pages(lines: Int) -> Text { (F64(lines) / 40.0).to_fixed(1) }

test "the report agrees with what a model counts in the printed book" with scenarios {
  set_time_limit(120s)
  var with_two_charged = 0
  with_each_tale(writer.sound_tales(1000), (index, tale) => {
    printed = run_command("story --seed {index}")
    edition = reader.read_edition(printed.stdout, tale, is_wrapped: true)
    charges = accounts.charges(tale, edition, edition.read_beside(tale))
    told = printed.stderr.lines().filter(line => not line.starts_with("warning: "))

    passages = edition.entries.size.with_noun("passage", "passages")
    lines = edition.entries.values().sum(entry => entry.lines)
    expect told[0].ends_with(", {passages}, about {pages(lines)} pages.")
    expected_rows = charges.sorted_by(charge => -charge.lines).map(charge => {
      "{charge.variable} {pages(charge.lines)} {charge.passages} {charge.worst_scene else "-"}"
    })

    expect told[3..].map(row => row.words().list().join(" ")) == expected_rows
    expect run_command("story --no-wrap").stderr == printed.stderr
    if charges.count(charge => charge.lines > 0) > 1 { with_two_charged += 1 }
  })

  expect with_two_charged > 75
}

test "--lines is from 10 to 200 and needs --paged, which doesn't go with --no-wrap" with scenarios {
  with_story(toll, () => {
    for lines in [10, 200] {
      expect run_command("story --paged --lines {lines}").exit_code == 0
    }

    for options in [
      "--paged --no-wrap",
      "--lines 40",
      "--paged --lines 9",
      "--paged --lines 201",
      "--paged --lines 40.5",
    ] {
      refused = run_command("story {options}")
      expect refused.exit_code == 2 and refused.stdout == ""
    }
  })
}

test "with --paged, the costs count --lines to a page" with scenarios {
  with_story(ferry, () => {
    expect run_command("story --paged").stderr.lines()[1..]
      == run_command("story").stderr.lines()[1..]
    expect run_command("story --paged --lines 20").stderr.lines()[3]
      == "opened            4.6              10  road"
  })
}

test "--paged gives the same warnings" with scenarios {
  with_story("== a\n== attic", () => {
    expect run_command("story --paged").stderr.lines() == [
      "warning: story:2: no reader can reach 'attic'",
      "2 scenes, 1 situation, 1 passage, 1 page.",
    ]
  })
}

test "whatever fails, the saved pages are the old ones or the new ones" with scenarios {
  with_story(toll, () => {
    write_file("book", "the last edition")
    check_all_or_nothing("story --paged -o book")
  })
}
