// What the writer is told beside her book: the totals, the costs and the warnings.
import server/scenarios { run_command }
import /src/model/accounts
import /src/model/reader
import /src/model/writer
import ./helpers { ferry, knock, knock_book, printed_book, with_each_tale, with_story }

fn pages(lines: Int) -> Text { (F64(lines) / 40.0).to_fixed(1) }

test "the last ferry gets the report that README.md shows" with scenarios {
  with_story(ferry, () => {
    expect run_command("story -o book").stderr.lines() == [
      "9 scenes, 30 situations, 29 passages, about 6.8 pages.",
      "",
      "Variable  Extra pages  Extra passages  Most copied scene",
      "opened            2.3              10  road",
      "trust             2.0               9  road",
      "coins             1.0               4  road",
      "ẹ̀wà               0.0               0  -",
    ]
  })
}

test "the report says what each variable costs" with scenarios {
  source = """
    variable hat: no, yes
    variable trust: low, high
    == door
    * Knock -> hall
      set trust to high
    * Barge in -> hall
    == hall
    A hall.
    -> room
    == room
    Her trust is \{trust}.
    """

  with_story(source, () => {
    expect run_command("story").stderr.lines() == [
      "3 scenes, 5 situations, 5 passages, about 0.8 pages.",
      "",
      "Variable  Extra pages  Extra passages  Most copied scene",
      "trust             0.3               2  hall",
      "hat               0.0               0  -",
    ]
  })
}

test "with --paged, the costs count --lines to a page" with scenarios {
  with_story(ferry, () => {
    expect run_command("story --paged").stderr.lines()[1..]
      == run_command("story").stderr.lines()[1..]
    expect run_command("story --paged --lines 20").stderr.lines()[3]
      == "opened            4.6              10  road"
  })
}

test "the report agrees with what a model counts in the printed book" with scenarios {
  set_time_limit(120s)
  var with_two_charged = 0
  with_each_tale(writer.sound_tales(1000), (index, tale) => {
    printed = run_command("story --seed {index}")
    edition = reader.read_edition(printed.stdout, tale, is_wrapped: true)
    charges = accounts.charges(tale, edition, edition.read_beside(tale))
    told = printed.stderr.lines().filter(line => not line.starts_with("warning: "))

    passages = edition.entries.size.with_noun("passage", "passages")
    lines = edition.entries.values().sum(entry => entry.lines)
    expect told[0].ends_with(", {passages}, about {pages(lines)} pages.")
    expected_rows = charges.sorted_by(charge => -charge.lines).map(charge => {
      "{charge.variable} {pages(charge.lines)} {charge.passages} {charge.worst_scene else "-"}"
    })

    expect told[3..].map(row => row.words().list().join(" ")) == expected_rows
    expect run_command("story --no-wrap").stderr == printed.stderr
    if charges.count(charge => charge.lines > 0) > 1 { with_two_charged += 1 }
  })

  expect with_two_charged > 75
}

test "a warning doesn't stop the book" with scenarios {
  with_story("{knock}\n== attic", () => {
    printed = run_command("story --no-wrap")
    expect printed.exit_code == 0 and printed.stdout == knock_book
    expect printed.stderr.starts_with("warning: story:7: no reader can reach 'attic'\n")
  })
}

test "--paged gives the same warnings" with scenarios {
  with_story("== a\n== attic", () => {
    expect run_command("story --paged").stderr.lines() == [
      "warning: story:2: no reader can reach 'attic'",
      "2 scenes, 1 situation, 1 passage, 1 page.",
    ]
  })
}

test "a loop with no way out gets a warning, and its scenes still merge" with scenarios {
  gate = "== gate\nA gate.\n* Left -> east\n* Right -> west\n"
  with_story("{gate}== east\nRain.\n-> west\n== west\nRain.\n-> east\n", () => {
    expect printed_book("--no-wrap")
      == "— 1 —\n\nA gate.\n\nLeft\tturn to 2\nRight\tturn to 2\n\n\n"
        + "— 2 —\n\nRain.\n\nTurn to 2.\n\n\n"
    expect run_command("story").stderr
      .contains("warning: story:5: a reader can be left in 'east' with no way to an ending")
  })
}

test "a choice that's never on offer and its scene get warnings, and are left out" with scenarios {
  hall = "== hall\nA hall.\n* Unlock the attic -> attic\n    only if key\n* Leave -> yard\n"
  with_story("variable key: no, yes\n{hall}== attic\nDust.\n== yard\nSun.\n", () => {
    expect printed_book("--no-wrap")
      == "— 1 —\n\nA hall.\n\nLeave\tturn to 2\n\n\n— 2 —\n\nSun.\n\nTHE END\n\n\n"
    expect run_command("story").stderr.lines()[..2] == [
      "warning: story:4: this choice is never on offer",
      "warning: story:7: no reader can reach 'attic'",
    ]
  })
}

test "of two variables that are set together, the report charges the first declared"
    with scenarios {
  source = """
    variable hat: no, yes
    variable coat: no, yes
    == stall
    A stall.
    * Walk on -> road
    * Buy both -> road
        set coat to yes
        set hat to yes
    == road
    Road.
    -> home
    == home
    Coat \{coat}, hat \{hat}.
    """

  with_story(source, () => {
    saved = run_command("story -o book")
    expect saved.exit_code == 0 and saved.stdout == ""
    expect saved.stderr.lines()[2..] == [
      "Variable  Extra pages  Extra passages  Most copied scene",
      "hat               0.3               2  road",
      "coat              0.0               0  -",
    ]
  })
}
