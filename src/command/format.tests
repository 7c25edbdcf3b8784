// Lines that are refused so as not to be misread, and those that only look like them.
import server/scenarios { run_command }
import ./helpers { expect_book, expect_refusal_at, on_the_road, printed_book, with_story }

test "a line that's nearly an instruction stops the book" with scenarios {
  (text, line) = each(
    ("The road is long.\n→ town", 7),
    ("You wade in.\nset wet to yse\n-> town", 7),
    ("It rains. // fix this\n-> town", 6),
  )

  with_story(on_the_road(text), () => expect_refusal_at(line))
}

test "a backslash prints a near-instruction, and other prose needs none" with scenarios {
  lines = [
    `The sign says "Ikorodu \→ 5 km". You mean to`,
    `\set wet clothes on the line, and to`,
    `raise wetland rice, as https://rice.example says.`,
    `Set wet boots aside \// and go to 12 Broad Street.`,
    "-> town",
  ]

  with_story(on_the_road(lines.join("\n")), () => {
    expect printed_book("--no-wrap")
      == "— 1 —\n\nWait\tturn to 2\nRun\tturn to 3\n\n\n— 2 —\n\n"
        + `The sign says "Ikorodu → 5 km". You mean to set wet clothes on the line, and to `
        + "raise wetland rice, as https://rice.example says. "
        + "Set wet boots aside // and go to 12 Broad Street.\n\nTurn to 3.\n\n\n"
        + "— 3 —\n\nHome.\n\nTHE END\n\n\n"
  })
}

test "an instruction below a commented-out choice stops the book" with scenarios {
  (lines, line) = each(
    ("* Walk -> b\n// * Swim -> b\n    set wet to yes", 6),
    (
      "* Run -> b\n* Walk -> b\n    //-> b\n\n    // cut for now\n    only if wet\n    set wet to no",
      9,
    ),
  )

  source = "variable wet: no, yes\n== a\nA river.\n{lines}\n"
  with_story(source + "== b\nYou are \{if wet}wet\{else}dry\{end}.\n", () => {
    expect_refusal_at(line)
    expect run_command("story").stderr.contains("must be commented out too")
  })
}

test "a comma in an amount stops the book" with scenarios {
  scenes = "== a\nMorning.\n* Work -> b\n    raise naira\n== b\nYou have ₦\{naira}.\n"
  with_story("title: Wages\nvariable naira: 0, 1,500\n{scenes}", () => expect_refusal_at(2))
}

test "commas between values and a plain comment below a choice are accepted" with scenarios {
  source = """
    variable wet: no, yes
    variable coins: 0,1,2
    variable naira: 0,1500
    == a
    A river.
    * Swim -> b
        // she finds money -> rich
        set wet to yes
        raise coins
        raise naira
    // * Walk -> b
    //     set wet to no
    == b
    You are \{if wet}wet\{else}dry\{end}, with \{coins} coin and ₦\{naira}.
    """

  expect_book(
    source,
    "--no-wrap",
    "— 1 —\n\nA river.\n\nSwim\tturn to 2\n\n\n"
      + "— 2 —\n\nYou are wet, with 1 coin and ₦1500.\n\nTHE END\n\n\n",
  )
}

test "the hint for an unknown line above the first scene lists 'turn to:' and 'the end:'"
    with scenarios {
  with_story("title: Odò\nTHE END: ÒPIN\n== a\nOne.\n", () => {
    expect_refusal_at(2)
    hint = run_command("story").stderr
    expect hint.contains("'turn to:'") and hint.contains("'the end:'")
  })
}

test "a '//' in the title is printed, and a soft return ends a comment" with scenarios {
  lines = [
    "\u{feff}title: Odò // draft",
    "turn   to: lọ sí",
    "variable coins: 0, 1, 2 (starts at 1)",
    "== a",
    "// a note\u{2028}"
      + `You have {if coins is 0}nothing{else if coins is at most 1}a coin{else}{coins} coins{end}.`,
    "",
    `\* \{so\} -\> on`,
    "\u{200e}* Go -> b",
    "== b",
    "Two.",
  ]

  expect_book(
    lines.join("\r\n") + "\r\n",
    "--no-wrap",
    "Odò // draft\n\n\n— 1 —\n\nYou have a coin.\n\n* \{so} -> on\n\nGo\tlọ sí 2\n\n\n"
      + "— 2 —\n\nTwo.\n\nTHE END\n\n\n",
  )
}
