import random
import /src/helpers { complaint }
import /src/model/marks
import /src/model/writer
import /src/play { Situation, View, Wording }
import /src/story { english }

const sample = """
  title: The Toll
  variable coins: 0, 1, 2 (starts at 1)
  variable wet: no, yes

  == bridge
  A guard holds out
  // This line isn't printed.
  his hand.

  * Pay \{coins} -> town
      only if coins is at least 1
      lower coins

  * Swim -> bridge
      raise coins if not wet
      set wet to yes

  == town
  -> home

  == home
  """

test "reads a story that has every kind of line" {
  story = parse(sample)
  expect story.title?.text == "The Toll"
  expect story.scenes.map(scene => scene.name) == ["bridge", "town", "home"]
  expect play.view(story, play.opening(story)) == View {
    wording: Wording { text: "A guard holds out his hand.", labels: ["Pay 1", "Swim"] },
    next: [Situation { scene: 1, values: [0, 0] }, Situation { scene: 0, values: [2, 1] }],
  }

  expect play.view(story, Situation { scene: 0, values: [0, 1] }).next
    == [Situation { scene: 0, values: [0, 1] }]
  expect play.view(story, Situation { scene: 1, values: [0, 0] }).wording.labels == [""]
}

test "it doesn't matter how an editor encodes lines, indents and accents" {
  expect parse("\u{feff}" + sample.replace("\n", "\r\n").replace("    ", "\t")) == parse(sample)
  expect parse("== ile\u{323}\n-> il\u{1eb9}").scenes[0].choices[0].target == 0
}

test "a comment ends at a soft return, and doesn't hide the choice below it" {
  story = parse("== a\n* Go -> b\n// She may wait.\u{2028}* Stay -> a\n== b")
  expect story.scenes[0].choices.size == 2
}

// These are all the ways that Unicode has to force a new line.
test "a story is the same however its lines end, even if they don't all end alike" {
  ending = each("\n", "\r\n", "\r", "\u{b}", "\u{c}", "\u{85}", "\u{2028}", "\u{2029}")
  other = each(ending, "\r\n")
  for seed in 0..40 {
    source = writer.random_tale(seed).source()
    var retyped = ""
    for index, line in source.lines() {
      retyped.add(line + if index % 2 == 0 { ending } else { other })
    }

    expect parse(retyped) == parse(source)
  }
}

test "a mistake in the file as a whole has its line and its message" {
  expect complaint(parse, "") == "1: the story has no scenes"
  expect complaint(parse, ['\n', 0xff]) == "2: this line isn't UTF-8"
  expect complaint(parse, "== a\n\u{1b}[2J")
    == "2: this line has a control character, which can't be printed"
  expect complaint(parse, "Once")
    .starts_with("1: expected 'title:', 'turn to:', 'the end:', 'variable' or a scene's heading")
  expect complaint(parse, "title: A\ntitle: B") == "2: the story already has a title"
  expect complaint(parse, "== a\n== a") == "2: there's already a scene called 'a'"
  expect complaint(parse, "== the market") == "1: expected nothing more at 'market'"
}

test "a mistake in a scene has its line and its message" {
  (lines, expected) = each(
    ("* Go -> b", "3: there's no scene called 'b'"),
    ("* * *", `3: a choice has to end with '-> scene'. To print a star, write '\*'`),
    ("Go -> a", "3: a choice has to begin with '* '"),
    ("set x to yes", "3: this belongs below a choice"),
    ("set x\u{a0}to yes", "3: this belongs below a choice"),
    ("→ a", `3: write '->' for a choice. To print an arrow, write '\→'`),
    ("Go. // Why?", `3: a comment needs a line of its own. To print the slashes, write '\//'`),
    (
      "set x to yse",
      "3: this looks like an instruction, which has to be spelled right and go below a choice."
        + " To print it, begin the line with a backslash",
    ),
    ("variable y: no, yes", "3: this belongs above the first scene"),
    ("variable naira: 0, 1,500", "3: this belongs above the first scene"),
    ("-> a\nMore prose.", "4: expected another choice, 'only if', 'set', 'raise' or 'lower'"),
    ("-> a\nset x = yes", "4: expected 'to' at '= yes'"),
    ("-> a\nonly if x\nonly if x", "5: 'only if' has to come straight after its choice"),
    ("-> a\nraise x\nonly if x", "5: 'only if' has to come straight after its choice"),
    (
      "-> a\nraise x\n// -> a\nonly if y",
      "6: this is below a commented-out choice, so it must be commented out too",
    ),
    ("-> a\n// -> a\nProse.", "5: expected another choice, 'only if', 'set', 'raise' or 'lower'"),
    ("set the pot down, but\nonly if it's hot", "accepted"),
  )

  expect complaint(parse, "variable x: no, yes\n== a\n{lines}") == expected
}

// NAME stands for a variable. Each line can be printed by putting a backslash where the ^ is.
const near_instructions: List<Text> = [
  "^→ s0",
  "Go on^→s0",
  `A slash \\^→ and an arrow`,
  `An \→ and another ^→`,
  `{if NAME is not VALUE}^→{end}`,
  "It rains. ^// fix this",
  "It rains.\t^//",
  "It rains.\u{a0}^//fix this",
  `It rains.\ ^// fix this`,
  "See https://rice.example ^// is that right?",
  "^set NAME to yse",
  "  ^set  NAME=VALUE",
  "^raise NAME by 2",
  "^lower\u{a0}NAME.",
  "^only if NAME > VALUE",
  "^only   if NAME, she says",
]

const plain_prose: List<Text> = [
  "See https://rice.example, and/or / this",
  "Set NAME down",
  "Only if NAME is so",
  "set NAMEs down",
  "raise NAME-hats",
  "lower NAME\u{304}",
  "settle NAME",
  "only NAME",
  "only if it's NAME",
  "They set NAME to VALUE",
]

// The positions in a story's lines where a new one would be prose.
fn places_for_prose(lines: [Str]) -> List<Int> {
  var places = List<Int>(), is_prose = false
  for index, line in lines {
    if line.starts_with("== ") { is_prose = true }
    if line.contains("-> s") { is_prose = false }
    if is_prose { places.push(index + 1) }
  }

  places
}

test "a near-instruction is refused at its own line, anywhere in any scene, until it's escaped" {
  set_time_limit(120s)
  for seed in 0..60 {
    tale = writer.random_tale(seed)
    variable = tale.variables[seed % tale.variables.size]
    source = tale.source()
    lines = source.lines()
    for at in places_for_prose(lines) {
      template = "{lines[..at].join("\n")}\nLINE\n{lines[at..].join("\n")}"
      for pattern in near_instructions + plain_prose {
        line = pattern.replace("NAME", variable.name).replace("VALUE", variable.values[0])
        expect complaint(parse, template.replace("LINE", line.replace("^", `\`))) == "accepted"
        if not line.contains("^") { continue }
        refusal = complaint(parse, template.replace("LINE", line.replace("^", "")))
        expect refusal.starts_with("{at + 1}: ")
      }
    }
  }
}

test "a title or a label can have a near-instruction" {
  words = each("A → B", "A // B", "set x aside", "only if x")
  story = parse("title: {words}\nvariable x: no, yes\n== a\n* {words} -> a")
  expect story.title?.text == words
    and play.view(story, play.opening(story)).wording.labels == [words]
}

test "a story's own words are read as a title is, in any order with the rest" {
  lines: List<Text> = [
    "turn to:\tlo\u{323}  \u{a0}sí ",
    `the end:{Ò}  \PIN: //`,
    "title: Ọjà",
    "variable x: no",
  ]
  first = each(0..4)
  story = parse("{(lines[first..] + lines[..first]).join("\n")}\n== a")
  expect story.turn_to?.text == "l\u{1ecd} sí" and story.the_end?.text == `{Ò} \PIN: //`
}

test "any spaces can come between 'turn' and 'to', or 'the' and 'end'" {
  gap = each("  ", "\t", "\u{a0}")
  expect parse("turn{gap}to: lọ\nthe{gap}end: ÒPIN\n== a")
    == parse("turn to: lọ\nthe end: ÒPIN\n== a")
}

test "no space can come before a declaration's colon" {
  name = each("title", "turn to", "the end")
  expect complaint(parse, "{name}{each(" ", "\u{a0}")}: A\n== a")
    .starts_with("1: expected 'title:'")
}

test "inside a scene, a 'turn to:' or 'the end:' line is prose" {
  story = parse("== a\nturn to: lọ sí\nthe end:")
  expect story.language() == english
  expect play.view(story, play.opening(story)).wording.text == "turn to: lọ sí the end:"
}

test "a story's own words can't be empty, too wide or given twice" {
  (name, most) = each(("turn to", 20), ("the end", 64))
  for words in ["o", "ọ̀".repeat(most), "次".repeat(most / 2), "o    {"o".repeat(most - 2)}"] {
    expect complaint(parse, "\n{name}: {words}\n== a") == "accepted"
  }

  for (words, width) in [
    ("", 0),
    ("\u{a0}\u{200e}", 0),
    ("\u{300}", 0),
    ("o".repeat(most + 1), most + 1),
    ("o{"次".repeat(most / 2)}", most + 1),
  ] {
    expect complaint(parse, "\n{name}: {words}\n== a")
      == "2: the words for '{name}' have to be 1 to {most} columns wide, not {width}"
  }

  expect complaint(parse, "{name}: {name}\ntitle: A\n{name}: {name}\n== a")
    == "3: the story already has words for '{name}'"
}

const comment_starts: List<Text> = ["// ", "//", "\t//   ", "//\u{a0}", "// \u{200e}"]
const asides: List<Text> = ["", "// She pays -> s0", "// set wet to yes", "// - * -", "//"]

// `typed` has some choices and instructions commented out, and `meant` has an empty comment in
// place of each. `orphan` is the line of the first instruction that has lost its own choice.
data Draft { typed: Text, meant: Text, orphan: Int?, orphan_has_choice_above: Bool }

fn with_lines_commented_out(source: Str, seed: Int) -> Draft {
  var rng = random.new(seed)
  var draft = Draft { typed: "", meant: "", orphan: none, orphan_has_choice_above: false }
  var is_prose = true, has_choice_above = false, is_choice_cut = false
  for line in source.lines() {
    is_choice = line.contains("-> s")
    if line.starts_with("== ") { (is_prose, has_choice_above) = (true, false) }
    if is_choice { (is_prose, is_choice_cut) = (false, rng.chance(0.3)) }
    if not is_prose and rng.chance(0.3) {
      aside = asides[rng.below(asides.size)]
      draft.typed.add("{aside}\n")
      draft.meant.add(if aside.is_empty() { "\n" } else { "//\n" })
    }

    is_cut = if is_choice {
      is_choice_cut
    } else {
      rng.chance(if is_choice_cut { 0.8 } else { 0.2 })
    }

    if not is_prose and is_cut {
      draft.typed.add("{comment_starts[rng.below(comment_starts.size)]}{line}\n")
      draft.meant.add("//\n")
      continue
    }

    draft.typed.add("{line}\n")
    draft.meant.add("{line}\n")
    if is_choice { has_choice_above = true }
    if not is_prose and is_choice_cut and draft.orphan is none {
      (draft.orphan, draft.orphan_has_choice_above) = (draft.typed.count("\n"), has_choice_above)
    }
  }

  draft
}

test "whatever is commented out, an instruction stays with its own choice or is refused" {
  var accepted = 0, kept_from_another = 0
  for seed in 0..400 {
    draft = with_lines_commented_out(writer.random_tale(seed).source(), seed)
    if draft.orphan is some(line) {
      refusal = complaint(parse, draft.typed)
      expect refusal.starts_with("{line}: ")
      expect refusal.contains("must be commented out too") == draft.orphan_has_choice_above
      if draft.orphan_has_choice_above { kept_from_another += 1 }
    } else {
      expect parse(draft.typed) == parse(draft.meant)
      accepted += 1
    }
  }

  expect accepted > 100 and kept_from_another > 50
}

const other_lines: List<Text> = [
  "",
  "Once",
  "title: Turn to 12",
  "turn to: lọ",
  "the end:",
  "variable y: no, yes",
  "variable y: 0, 1,500",
  "== s0",
  "== attic",
  "// fix this",
  "// * Go -> s0",
  "* Go -> s0",
  "* * *",
  "-> s0",
  "only if NAME is VALUE",
  "set NAME to VALUE",
]

test "invisible characters before a line don't change whether it's refused, or how" {
  set_time_limit(120s)
  samples = marks.samples()
  var rng = random.new(1), refused = 0, accepted = 0
  for seed in 0..60 {
    tale = writer.random_tale(seed)
    variable = tale.variables[0]
    source = tale.source()
    lines = source.lines()
    for pattern in other_lines + near_instructions + plain_prose {
      line = pattern.replace("NAME", variable.name).replace("VALUE", variable.values[0])
      at = rng.below(lines.size)
      plain = "{lines[..at].join("\n")}\n{line.replace("^", "")}\n{lines[at..].join("\n")}"
      mark = samples[rng.below(samples.size)]
      prefix = ["M", "MM", " M\t", "M\u{a0}M"][rng.below(4)].replace("M", "{mark}")
      verdict = complaint(parse, plain)
      expect complaint(parse, marks.before_each_line(plain, prefix)) == verdict
      if verdict == "accepted" { accepted += 1 } else { refused += 1 }
    }
  }

  expect refused > 500 and accepted > 300
}

// The random stories use the whole format, so a new kind of line will turn up here.
test "the hint above the first scene names every kind of line that can stand there" {
  hint = complaint(parse, "Once")
  for seed in 0..40 {
    source = writer.random_tale(seed).source()
    for line in source.cut_text("== s0").0.lines() {
      opening: Text = if line.starts_with("variable ") { "variable" } else { "{line.cut(':').0}:" }
      expect hint.contains("'{opening}'")
    }
  }
}
