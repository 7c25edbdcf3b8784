// These tests run the real main on a simulated machine.
import server/scenarios { CommandResult, check_all_or_nothing, read_file, run_command, write_file }
import ./model/accounts
import ./model/memory
import ./model/reader
import ./model/tales { Action, Choice, Scene, Tale, Variable }
import ./model/writer
import ./command/helpers {
  ferry, knock, knock_book, printed_book, refusal, toll, with_each_tale, with_story,
}

test "prints the book, or saves it" with scenarios {
  with_story(knock, () => {
    printed = run_command("story --no-wrap")
    expect printed.exit_code == 0 and printed.stdout == knock_book
    expect run_command("story --no-wrap -o book") == CommandResult { stderr: printed.stderr }
    expect read_file("book") == knock_book
    expect run_command("story").stdout.contains("  * Knock ....")
  })
}

test "the example in README.md" with scenarios {
  with_story(ferry, () => {
    expect run_command("story -o book").stderr.lines() == [
      "9 scenes, 30 situations, 29 passages, about 6.8 pages.",
      "",
      "Variable  Extra pages  Extra passages  Most copied scene",
      "opened            2.3              10  road",
      "trust             2.0               9  road",
      "coins             1.0               4  road",
      "ẹ̀wà               0.0               0  -",
    ]
  })
}

test "says what each variable costs" with scenarios {
  source = """
    variable hat: no, yes
    variable trust: low, high
    == door
    * Knock -> hall
      set trust to high
    * Barge in -> hall
    == hall
    A hall.
    -> room
    == room
    Her trust is \{trust}.
    """

  with_story(source, () => {
    expect run_command("story").stderr.lines() == [
      "3 scenes, 5 situations, 5 passages, about 0.8 pages.",
      "",
      "Variable  Extra pages  Extra passages  Most copied scene",
      "trust             0.3               2  hall",
      "hat               0.0               0  -",
    ]
  })
}

test "a warning doesn't stop the book" with scenarios {
  with_story("{knock}\n== attic", () => {
    printed = run_command("story --no-wrap")
    expect printed.exit_code == 0 and printed.stdout == knock_book
    expect printed.stderr.starts_with("warning: story:7: no reader can reach 'attic'\n")
  })
}

test "whatever fails, the saved book is the old one or the new one" with scenarios {
  with_story(knock, () => {
    write_file("book", "the last edition")
    check_all_or_nothing("story -o book")
  })
}

test "over the limit, nothing is printed or saved" with scenarios {
  with_story(knock, () => {
    refused = run_command(each("story --limit 1", "story --limit 1 -o book"))
    expect refused.exit_code == 1 and refused.stdout == "" and read_file("book") is none
    expect refused.stderr.starts_with("turnto: the story has more than 1 situation.\n")
  })
}

test "over the limit, the writer is told where the situations multiply" with scenarios {
  with_story(
    "variable hat: no, yes\nvariable n: 0, 1, 2\n== a\n-> a\nraise n if n is not 2\nset hat to yes",
    () => {
      expect run_command("story --limit 2") == refusal(1, """
        the story has more than 2 situations.
        So far 'a' has the most, which differ in n.
        Raise --limit, or give the story less to remember at one time.
        """)
    },
  )
}

// Twenty forks in a row. Each sets a flag that only the next scene reads.
fn twenty_forks() -> Text {
  var source = ""
  for n in 0..20 { source.add("variable f{n}: no, yes\n") }
  for n in 0..20 {
    source.add("== ask{n}\nFork {n}.\n* Left -> tell{n}\n set f{n} to yes\n* Right -> tell{n}\n")
    source.add("== tell{n}\n\{if f{n}}Left {n}.\{else}Right {n}.\{end}\n-> ask{n + 1}\n")
  }

  source + "== ask20\nHome.\n"
}

// The texts of its passages, in the order of the book.
const twenty_forks_order = """
  Fork 0, Right 14, Fork 11, Right 18, Right 17, Fork 19, Fork 6, Left 12, Left 19
  Right 12, Fork 16, Left 5, Left 17, Fork 12, Right 11, Left 2, Right 1, Fork 9
  Home, Fork 10, Fork 14, Left 3, Fork 3, Fork 13, Left 16, Fork 2, Right 5
  Right 3, Fork 4, Right 8, Left 0, Right 19, Left 8, Fork 17, Right 4, Left 18
  Fork 5, Left 4, Fork 8, Right 6, Left 6, Fork 1, Right 0, Left 7, Fork 18
  Right 13, Left 9, Right 10, Fork 15, Right 16, Right 15, Right 9, Left 15, Fork 7
  Left 1, Right 2, Left 13, Right 7, Left 11, Left 10, Left 14
  """

fn twenty_forks_book() -> Text {
  texts = twenty_forks_order.replace("\n", ", ").split_text(", ").list()
  numbers = Map.of_pairs(List.filled_by(texts.size, at => ("{texts[at]}", at + 1)))
  var ways_on: Map<Text, Text> = Map.of_pairs([("Home", "THE END")])
  for n in 0..20 {
    (left, right) = ("Left {n}", "Right {n}")
    ways_on["Fork {n}"] = "Left\tturn to {numbers[left]}\nRight\tturn to {numbers[right]}"
    next: Text = if n == 19 { "Home" } else { "Fork {n + 1}" }
    for text in [left, right] { ways_on[text] = "Turn to {numbers[next]}." }
  }

  texts.map(text => "— {numbers[text]} —\n\n{text}.\n\n{ways_on[text]}\n\n\n").join("")
}

test "a variable that the story is done with doesn't count against the limit" with scenarios {
  with_story(twenty_forks(), () => {
    expect printed_book("--no-wrap --limit 61") == twenty_forks_book()
  })
}

test "a variable that's only set under a condition still counts" with scenarios {
  source = """
    variable hat: no, yes
    variable rain: no, yes
    == stall
    * Buy a hat -> road
        set hat to yes
    * Walk on -> road
    == road
    The road is dry.
    * Cross the bridge -> town
        set hat to no if rain
    == town
    \{if hat}You lift your hat.\{else}You nod.\{end}
    """

  with_story(source, () => {
    refused = run_command("story --limit 4")
    expect refused.exit_code == 1 and refused.stdout == ""
    expect refused.stderr.starts_with("turnto: the story has more than 4 situations.\n")
  })
}

test "a variable that's never shown still can't go past its end" with scenarios {
  source = """
    variable steps: 0, 1
    == foot
    * Climb -> landing
        raise steps
    == landing
    * Climb again -> roof
        raise steps
    == roof
    The city lies below.
    """

  with_story(source, () => {
    expect run_command("story") == refusal(1, """
      story:7: can't raise 'steps', which is already '1'
      A reader gets there by these choices:
        foot: Climb
      """)
  })
}

test "a mistake names its line, and the way there if that matters" with scenarios {
  with_story("== a\n* Go -> b", () => {
    expect run_command("story") == refusal(1, "story:2: there's no scene called 'b'")
    write_file("story", "variable x: no, yes\n== a\n* Go -> b\n== b\n-> c\n== c\n-> a\nonly if x")
    expect run_command("story") == refusal(1, """
      story:6: none of the choices in 'c' is on offer
      A reader gets there by these choices:
        a: Go
        b: (reads on)
      """)
  })
}

test "trouble with the command line or the files" with scenarios {
  with_story(knock, () => {
    expect run_command("missing") == refusal(2, `"missing": no such file or folder`)
    expect run_command("story --limit 0").exit_code == 2
    expect run_command("story -o missing/book").exit_code == 3
    expect run_command("story -o ./story") == refusal(2, "the book would overwrite the story")
    expect read_file("story") == knock
  })
}

test "--seed decides the order of the passages, and not the report" with scenarios {
  with_story(ferry, () => {
    usual = run_command("story")
    expect run_command("story --seed 1") == usual
    var books = Set.of([usual.stdout])
    for seed in [0, 2, -2, Int.min_value(), Int.max_value()] {
      shuffled = run_command("story --seed {seed}")
      expect shuffled.exit_code == 0 and shuffled.stderr == usual.stderr
      expect run_command("story --seed {seed}") == shuffled
      books.add(shuffled.stdout)
    }

    expect books.size == 6
    expect run_command("story --seed soon").exit_code == 2
  })
}

test "the printed book reads as the story does, and has no passage to spare" with scenarios {
  set_time_limit(120s)
  var with_copies = 0, with_merges = 0, with_wrapped_text = 0, with_wrapped_label = 0
  with_each_tale(writer.sound_tales(600), (index, tale) => {
    is_wrapped = index % 3 != 0
    options = if is_wrapped { "--seed {index}" } else { "--seed {index} --no-wrap" }
    printed = printed_book(options, is_saved: index % 2 == 0)
    edition = reader.read_edition(printed, tale, is_wrapped)

    found_at = edition.read_beside(tale)
    expect Set.of(found_at.values()) == Set.of(edition.entries.keys())
    expect edition.alike_pairs().all(((a, b)) => a == b)
    if edition.entries.size > tale.scenes.size { with_copies += 1 }
    if edition.entries.size < memory.situations(tale).size { with_merges += 1 }
    if printed.contains("folded,\nas she said") { with_wrapped_text += 1 }
    if printed.contains("almond\n    tree") { with_wrapped_label += 1 }
  })

  expect with_copies > 75 and with_merges > 150
  expect with_wrapped_text > 10 and with_wrapped_label > 10
}

test "a sound story gets a book exactly when its situations are within the limit" with scenarios {
  set_time_limit(120s)
  var with_forgetting = 0
  with_each_tale(writer.sound_tales(600), (_, tale) => {
    count = memory.situations(tale).size
    if count < tale.distances().size { with_forgetting += 1 }
    enough = run_command("story --limit {count}")
    expect enough.exit_code == 0 and enough.stderr.contains(", {count} situation")
    if count == 1 { return }
    short = run_command("story --limit {count - 1}")
    expect short.exit_code == 1 and short.stdout == ""
    expect short.stderr.starts_with("turnto: the story has more than {count - 1} situation")
    expect names_only_needed_variables(short.stderr, tale)
  })

  expect with_forgetting > 50
}

fn names_only_needed_variables(message: Str, tale: Tale) -> Bool {
  (before, some(names)) =
    message.lines()[1].cut_text("' has the most, which differ in ") else return true

  scene = before.trim_prefix("So far 's").to_int() else panic("that isn't a scene")
  needed = memory.needed_at(tale, scene).map(variable => tale.variables[variable].name)
  names.trim_suffix(".").split_text(", ").all(name => needed.has(name))
}

// This doesn't go by the rule for what's needed, so it can catch a mistake that the model repeats.
test "a variable that's finished with in the first scene adds no situation later" with scenarios {
  set_time_limit(120s)
  with_each_tale(writer.sound_tales(100), (_, tale) => {
    var prefaced = copy tale
    add_preface(edit prefaced)
    write_file("story", prefaced.source())
    plain = run_command("story")
    for edit scene in prefaced.scenes {
      for pick, edit choice in scene.choices {
        done = tale.variables.size
        choice.actions.push(Action { variable: done, verb: :set(pick % 2), check: none })
      }
    }

    write_file("story", prefaced.source())
    expect plain.exit_code == 0 and totals(run_command("story")) == totals(plain)
  })
}

fn totals(ran: CommandResult) -> List<Text> {
  ran.stderr.lines().filter(line => line.contains(" situation")).map(line => "{line}")
}

// Adds a last variable, and a first scene that shows it and that nothing leads back to.
fn add_preface(edit tale: Tale) {
  onward = Choice { label: [], gate: none, actions: [], target: 0 }
  tale.scenes.insert(0, Scene { text: [:value(tale.variables.size)], choices: [onward] })
  tale.variables.push(Variable { name: "done", values: ["no", "yes"] })
  for edit scene in tale.scenes {
    for edit choice in scene.choices { choice.target += 1 }
  }
}

// Several choices can have the same label, so this follows them all.
fn leads_to_a_mistake(tale: Tale, steps: [Str]) -> Bool {
  var states = Set.of([tale.start()])
  for step in steps {
    var next = Set<tales.State>()
    for state in states {
      turn = tale.play(state) else continue
      for pick, label in turn.sight.labels {
        words: Str = if label.is_empty() { "(reads on)" } else { label }
        if step == "  s{state.scene}: {words}" { next.add(turn.next[pick]) }
      }
    }

    states = next
  }

  states.any(state => tale.play(state) is none)
}

test "a story with a mistake gets no book, and a shortest way to the mistake" with scenarios {
  set_time_limit(120s)
  var long_ways = 0
  with_each_tale(writer.random_tales(300), (_, tale) => {
    broken = tale.distances().filter((state, _) => tale.play(state) is none)
    nearest = broken.values().min() else return
    refused = run_command("story")
    expect refused.exit_code == 1 and refused.stdout == ""
    steps = refused.stderr.lines().filter(line => line.starts_with("  "))
    expect steps.size == nearest and leads_to_a_mistake(tale, steps)
    if nearest > 1 { long_ways += 1 }
  })

  expect long_ways > 10
}

fn pages(lines: Int) -> Text { (F64(lines) / 40.0).to_fixed(1) }

test "the report agrees with what a model counts in the printed book" with scenarios {
  set_time_limit(120s)
  var with_two_charged = 0
  with_each_tale(writer.sound_tales(1000), (index, tale) => {
    printed = run_command("story --seed {index}")
    edition = reader.read_edition(printed.stdout, tale, is_wrapped: true)
    charges = accounts.charges(tale, edition, edition.read_beside(tale))
    told = printed.stderr.lines().filter(line => not line.starts_with("warning: "))

    passages = edition.entries.size.with_noun("passage", "passages")
    lines = edition.entries.values().sum(entry => entry.lines)
    expect told[0].ends_with(", {passages}, about {pages(lines)} pages.")
    expected_rows = charges.sorted_by(charge => -charge.lines).map(charge => {
      "{charge.variable} {pages(charge.lines)} {charge.passages} {charge.worst_scene else "-"}"
    })

    expect told[3..].map(row => row.words().list().join(" ")) == expected_rows
    expect run_command("story --no-wrap").stderr == printed.stderr
    if charges.count(charge => charge.lines > 0) > 1 { with_two_charged += 1 }
  })

  expect with_two_charged > 75
}

test "--lines is from 10 to 200 and needs --paged, which doesn't go with --no-wrap" with scenarios {
  with_story(toll, () => {
    for lines in [10, 200] {
      expect run_command("story --paged --lines {lines}").exit_code == 0
    }

    for options in [
      "--paged --no-wrap",
      "--lines 40",
      "--paged --lines 9",
      "--paged --lines 201",
      "--paged --lines 40.5",
    ] {
      refused = run_command("story {options}")
      expect refused.exit_code == 2 and refused.stdout == ""
    }
  })
}

test "with --paged, the costs count --lines to a page" with scenarios {
  with_story(ferry, () => {
    expect run_command("story --paged").stderr.lines()[1..]
      == run_command("story").stderr.lines()[1..]
    expect run_command("story --paged --lines 20").stderr.lines()[3]
      == "opened            4.6              10  road"
  })
}

test "--paged gives the same warnings" with scenarios {
  with_story("== a\n== attic", () => {
    expect run_command("story --paged").stderr.lines() == [
      "warning: story:2: no reader can reach 'attic'",
      "2 scenes, 1 situation, 1 passage, 1 page.",
    ]
  })
}

test "whatever fails, the saved pages are the old ones or the new ones" with scenarios {
  with_story(toll, () => {
    write_file("book", "the last edition")
    check_all_or_nothing("story --paged -o book")
  })
}
