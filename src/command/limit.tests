// The limit on situations, and which variables count against it.
import server/scenarios { CommandResult, read_file, run_command, write_file }
import /src/model/memory
import /src/model/tales { Action, Choice, Scene, Tale, Variable }
import /src/model/writer
import ./helpers { knock, printed_book, refusal, with_each_tale, with_story }

// Twenty forks in a row. Each sets a flag that only the next scene reads.
fn twenty_forks() -> Text {
  var source = ""
  for n in 0..20 { source.add("variable f{n}: no, yes\n") }
  for n in 0..20 {
    source.add("== ask{n}\nFork {n}.\n* Left -> tell{n}\n set f{n} to yes\n* Right -> tell{n}\n")
    source.add("== tell{n}\n\{if f{n}}Left {n}.\{else}Right {n}.\{end}\n-> ask{n + 1}\n")
  }

  source + "== ask20\nHome.\n"
}

// The texts of its passages, in the order of the book.
const twenty_forks_order = """
  Fork 0, Right 14, Fork 11, Right 18, Right 17, Fork 19, Fork 6, Left 12, Left 19
  Right 12, Fork 16, Left 5, Left 17, Fork 12, Right 11, Left 2, Right 1, Fork 9
  Home, Fork 10, Fork 14, Left 3, Fork 3, Fork 13, Left 16, Fork 2, Right 5
  Right 3, Fork 4, Right 8, Left 0, Right 19, Left 8, Fork 17, Right 4, Left 18
  Fork 5, Left 4, Fork 8, Right 6, Left 6, Fork 1, Right 0, Left 7, Fork 18
  Right 13, Left 9, Right 10, Fork 15, Right 16, Right 15, Right 9, Left 15, Fork 7
  Left 1, Right 2, Left 13, Right 7, Left 11, Left 10, Left 14
  """

fn twenty_forks_book() -> Text {
  texts = twenty_forks_order.replace("\n", ", ").split_text(", ").list()
  numbers = Map.of_pairs(List.filled_by(texts.size, at => ("{texts[at]}", at + 1)))
  var ways_on: Map<Text, Text> = Map.of_pairs([("Home", "THE END")])
  for n in 0..20 {
    (left, right) = ("Left {n}", "Right {n}")
    ways_on["Fork {n}"] = "Left\tturn to {numbers[left]}\nRight\tturn to {numbers[right]}"
    next: Text = if n == 19 { "Home" } else { "Fork {n + 1}" }
    for text in [left, right] { ways_on[text] = "Turn to {numbers[next]}." }
  }

  texts.map(text => "— {numbers[text]} —\n\n{text}.\n\n{ways_on[text]}\n\n\n").join("")
}

fn names_only_needed_variables(message: Str, tale: Tale) -> Bool {
  (before, some(names)) =
    message.lines()[1].cut_text("' has the most, which differ in ") else return true

  scene = before.trim_prefix("So far 's").to_int() else panic("that isn't a scene")
  needed = memory.needed_at(tale, scene).map(variable => tale.variables[variable].name)
  names.trim_suffix(".").split_text(", ").all(name => needed.has(name))
}

fn totals(ran: CommandResult) -> List<Text> {
  ran.stderr.lines().filter(line => line.contains(" situation")).map(line => "{line}")
}

// Adds a last variable, and a first scene that shows it and that nothing leads back to.
fn add_preface(edit tale: Tale) {
  onward = Choice { label: [], gate: none, actions: [], target: 0 }
  tale.scenes.insert(0, Scene { text: [:value(tale.variables.size)], choices: [onward] })
  tale.variables.push(Variable { name: "done", values: ["no", "yes"] })
  for edit scene in tale.scenes {
    for edit choice in scene.choices { choice.target += 1 }
  }
}

test "over the limit, nothing is printed or saved" with scenarios {
  with_story(knock, () => {
    refused = run_command(each("story --limit 1", "story --limit 1 -o book"))
    expect refused.exit_code == 1 and refused.stdout == "" and read_file("book") is none
    expect refused.stderr.starts_with("turnto: the story has more than 1 situation.\n")
  })
}

test "over the limit, the writer is told where the situations multiply" with scenarios {
  with_story(
    "variable hat: no, yes\nvariable n: 0, 1, 2\n== a\n-> a\nraise n if n is not 2\nset hat to yes",
    () => {
      expect run_command("story --limit 2") == refusal(1, """
        the story has more than 2 situations.
        So far 'a' has the most, which differ in n.
        Raise --limit, or give the story less to remember at one time.
        """)
    },
  )
}

test "a variable that the story is done with doesn't count against the limit" with scenarios {
  with_story(twenty_forks(), () => {
    expect printed_book("--no-wrap --limit 61") == twenty_forks_book()
  })
}

test "a variable that's only set under a condition still counts against the limit" with scenarios {
  source = """
    variable hat: no, yes
    variable rain: no, yes
    == stall
    * Buy a hat -> road
        set hat to yes
    * Walk on -> road
    == road
    The road is dry.
    * Cross the bridge -> town
        set hat to no if rain
    == town
    \{if hat}You lift your hat.\{else}You nod.\{end}
    """

  with_story(source, () => {
    refused = run_command("story --limit 4")
    expect refused.exit_code == 1 and refused.stdout == ""
    expect refused.stderr.starts_with("turnto: the story has more than 4 situations.\n")
  })
}

test "a sound story gets a book exactly when its situations are within the limit" with scenarios {
  set_time_limit(120s)
  var with_forgetting = 0
  with_each_tale(writer.sound_tales(600), (_, tale) => {
    count = memory.situations(tale).size
    if count < tale.distances().size { with_forgetting += 1 }
    enough = run_command("story --limit {count}")
    expect enough.exit_code == 0 and enough.stderr.contains(", {count} situation")
    if count == 1 { return }
    short = run_command("story --limit {count - 1}")
    expect short.exit_code == 1 and short.stdout == ""
    expect short.stderr.starts_with("turnto: the story has more than {count - 1} situation")
    expect names_only_needed_variables(short.stderr, tale)
  })

  expect with_forgetting > 50
}

// This doesn't go by the rule for what's needed, so it can catch a mistake that the model repeats.
test "a variable that's finished with in the first scene adds no situation later" with scenarios {
  set_time_limit(120s)
  with_each_tale(writer.sound_tales(100), (_, tale) => {
    var prefaced = copy tale
    add_preface(edit prefaced)
    write_file("story", prefaced.source())
    plain = run_command("story")
    for edit scene in prefaced.scenes {
      for pick, edit choice in scene.choices {
        done = tale.variables.size
        choice.actions.push(Action { variable: done, verb: :set(pick % 2), check: none })
      }
    }

    write_file("story", prefaced.source())
    expect plain.exit_code == 0 and totals(run_command("story")) == totals(plain)
  })
}
