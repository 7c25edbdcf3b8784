// The command line and the files. The command's other tests are in command/, by subject.
import server/scenarios { CommandResult, check_all_or_nothing, read_file, run_command, write_file }
import ./command/helpers { knock, knock_book, refusal, toll, with_story }

test "the book is printed, or saved with -o" with scenarios {
  with_story(knock, () => {
    printed = run_command("story --no-wrap")
    expect printed.exit_code == 0 and printed.stdout == knock_book
    expect run_command("story --no-wrap -o book") == CommandResult { stderr: printed.stderr }
    expect read_file("book") == knock_book
    expect run_command("story").stdout.contains("  * Knock ....")
  })
}

test "whatever fails, the saved book is the old one or the new one" with scenarios {
  with_story(knock, () => {
    write_file("book", "the last edition")
    check_all_or_nothing("story -o book")
  })
}

test "whatever fails, the saved pages are the old ones or the new ones" with scenarios {
  with_story(toll, () => {
    write_file("book", "the last edition")
    check_all_or_nothing("story --paged -o book")
  })
}

test "trouble with the command line or the files gets exit code 2 or 3" with scenarios {
  with_story(knock, () => {
    expect run_command("missing") == refusal(2, `"missing": no such file or folder`)
    expect run_command("story --limit 0").exit_code == 2
    expect run_command("story -o missing/book").exit_code == 3
    expect run_command("story -o ./story") == refusal(2, "the book would overwrite the story")
    expect read_file("story") == knock
  })
}

test "--lines is from 10 to 200 and needs --paged, which doesn't go with --no-wrap" with scenarios {
  with_story(toll, () => {
    for lines in [10, 200] {
      expect run_command("story --paged --lines {lines}").exit_code == 0
    }

    for options in [
      "--paged --no-wrap",
      "--lines 40",
      "--paged --lines 9",
      "--paged --lines 201",
      "--paged --lines 40.5",
    ] {
      refused = run_command("story {options}")
      expect refused.exit_code == 2 and refused.stdout == ""
    }
  })
}

test "the book never overwrites the story, even with --paged" with scenarios {
  with_story("== a\nOne.\n", () => {
    expect run_command("story --paged -o ./story")
      == refusal(2, "the book would overwrite the story")
    expect read_file("story") == "== a\nOne.\n"
  })
}

test "a book that can't be written says so, and leaves the story as it was" with scenarios {
  with_story("== a\nOne.\n", () => {
    refused = run_command("story -o missing/book")
    expect refused.exit_code == 3 and refused.stdout == ""
    expect refused.stderr.starts_with("turnto: can't write the book")
    expect read_file("story") == "== a\nOne.\n" and read_file("missing/book") is none
  })
}
