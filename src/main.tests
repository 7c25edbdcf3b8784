// These tests run the real main on a simulated machine.
import server/scenarios { CommandResult, check_all_or_nothing, read_file, run_command, write_file }

const knock = """
  title: Knock
  == door
  A door.
  * Knock -> inside
  == inside
  It opens.
  """

const knock_book =
  "Knock\n\n\n— 1 —\n\nA door.\n\nKnock\tturn to 2\n\n\n— 2 —\n\nIt opens.\n\nTHE END\n\n\n"

fn with_story(source: [u8], scene: fn()) {
  scenarios.run(main, autostart: false, () => {
    write_file("story", source)
    scene()
  })
}

fn refusal(exit_code: u8, message: Str) -> CommandResult {
  CommandResult { exit_code, stderr: "turnto: {message}\n" }
}

test "prints the book, or saves it" with scenarios {
  with_story(knock, () => {
    printed = run_command("story --no-wrap")
    expect printed.exit_code == 0 and printed.stdout == knock_book
    expect run_command("story --no-wrap -o book") == CommandResult { stderr: printed.stderr }
    expect read_file("book") == knock_book
    expect run_command("story").stdout.contains("  * Knock ....")
  })
}

const ferry: [u8] = embed "../examples/last-ferry.story"

test "the example in README.md" with scenarios {
  with_story(ferry, () => {
    expect run_command("story -o book").stderr.lines() == [
      "9 scenes, 54 situations, 29 passages, about 6.8 pages.",
      "",
      "Variable  Extra pages  Extra passages  Most copied scene",
      "opened            2.3              10  road",
      "trust             2.0               9  road",
      "coins             1.0               4  road",
      "ẹ̀wà               0.0               0  -",
    ]
  })
}

test "says what each variable costs" with scenarios {
  source = """
    variable hat: no, yes
    variable trust: low, high
    == door
    * Knock -> hall
      set trust to high
    * Barge in -> hall
    == hall
    A hall.
    -> room
    == room
    Her trust is \{trust}.
    """

  with_story(source, () => {
    expect run_command("story").stderr.lines() == [
      "3 scenes, 5 situations, 5 passages, about 0.8 pages.",
      "",
      "Variable  Extra pages  Extra passages  Most copied scene",
      "trust             0.3               2  hall",
      "hat               0.0               0  -",
    ]
  })
}

test "a warning doesn't stop the book" with scenarios {
  with_story("{knock}\n== attic", () => {
    printed = run_command("story --no-wrap")
    expect printed.exit_code == 0 and printed.stdout == knock_book
    expect printed.stderr.starts_with("warning: story:7: no reader can reach 'attic'\n")
  })
}

test "whatever fails, the saved book is the old one or the new one" with scenarios {
  with_story(knock, () => {
    write_file("book", "the last edition")
    check_all_or_nothing("story -o book")
  })
}

test "over the limit, nothing is printed or saved" with scenarios {
  with_story(knock, () => {
    refused = run_command(each("story --limit 1", "story --limit 1 -o book"))
    expect refused.exit_code == 1 and refused.stdout == "" and read_file("book") is none
    expect refused.stderr.starts_with("turnto: the story has more than 1 situation.\n")
  })
}

test "over the limit, the writer is told where the situations multiply" with scenarios {
  with_story(
    "variable hat: no, yes\nvariable n: 0, 1, 2\n== a\n-> a\nraise n if n is not 2",
    () => {
      expect run_command("story --limit 2").stderr.lines()[1]
        == "So far 'a' has the most, which differ in n."
    },
  )
}

test "a mistake names its line, and the way there if that matters" with scenarios {
  with_story("== a\n* Go -> b", () => {
    expect run_command("story") == refusal(1, "story:2: there's no scene called 'b'")
    write_file("story", "variable x: no, yes\n== a\n* Go -> b\n== b\n-> c\n== c\n-> a\nonly if x")
    expect run_command("story") == refusal(1, """
      story:6: none of the choices in 'c' is on offer
      A reader gets there by these choices:
        a: Go
        b: (reads on)
      """)
  })
}

test "trouble with the command line or the files" with scenarios {
  with_story(knock, () => {
    expect run_command("missing") == refusal(2, `"missing": no such file or folder`)
    expect run_command("story --limit 0").exit_code == 2
    expect run_command("story -o missing/book").exit_code == 3
    expect run_command("story -o ./story") == refusal(2, "the book would overwrite the story")
    expect read_file("story") == knock
  })
}
