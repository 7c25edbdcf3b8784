import ./compile
import ./layout
import ./merge
import ./model/writer
import ./parse/stories
import ./story { english }

// Each variable's passages and lines, in a story that has the variables a and b.
fn costs_in(scenes: Str) -> List<Text> {
  story = stories.parse("variable a: no, yes\nvariable b: no, yes\n{scenes}")
  compile.compile(story, 100, 1).costs.map(cost => "{cost.variable} {cost.passages} {cost.lines}")
}

// A scene that lets the reader set some variables, or leave them.
fn fork(name: Str, variables: [Str], next: Str) -> Text {
  effects = variables.map(variable => "set {variable} to yes\n").join("")
  "== {name}\n{name}\n* No -> {next}\n* Yes -> {next}\n{effects}"
}

test "a variable is charged for each scene that has to carry it" {
  // An ending takes 7 lines, and a fork 8. The second fork carries b.
  expect costs_in(fork("one", ["b"], "two") + fork("two", ["a"], "last") + "== last\n\{a} \{b}")
    == ["b 3 22", "a 2 14"]
}

test "one long copy costs more than two short ones" {
  short = fork("one", ["a"], "two") + "== two\nTwo\n-> three\n== three\n\{a}\n-> four\n"
  long = fork("four", ["b"], "last") + "== last\n\{b}" + "\n\nMore.".repeat(10)
  expect costs_in(short + long) == ["b 1 27", "a 2 14"]
}

test "a variable that makes no difference is free" {
  later = each("\{b}", "\{b}\n-> reset\nset a to no\n== reset\n\{a}")
  expect costs_in(fork("one", ["a", "b"], "last") + "== last\n{later}") == ["b 1 7", "a 0 0"]
  expect costs_in(fork("one", ["a"], "last") + "== last\n\{if a}Same\{else}Same\{end}")
    == ["a 0 0", "b 0 0"]
}

test "of two variables that always change together, the first is charged" {
  expect costs_in(fork("one", ["a", "b"], "last") + "== last\n\{a} \{b}") == ["a 1 7", "b 0 0"]
}

test "two variables that nearly always change together aren't both let off" {
  source = """
    variable day: 0, 1, 2, 3, 4, 5
    variable hunger: 0, 1, 2, 3, 4, 5
    == camp
    Day \{day}, and hunger \{hunger}.
    * Walk -> camp
      only if day is not 5
      raise day
      raise hunger
    * Eat -> camp
      only if day is 5 and hunger is 5
      lower hunger
    * Give up -> home
    == home
    """

  // The camp has six extra copies. Only one of them is down to the meal.
  expect costs_in(source).first_items(2) == ["day 5 40", "hunger 1 7"]
}

test "a variable is charged until it has been passed on to another" {
  expect costs_in(
    fork("one", ["a"], "two") + "== two\nTwo\n-> last\nset b to yes if a\n== last\n\{b}"
  ) == ["a 1 7", "b 1 7"]
}

test "raising a variable doesn't forget what it was, as setting it does" {
  first = "variable n: 0, 1, 2\n== one\n* No -> two\n* Yes -> two\nraise n\n"
  expect costs_in(first + "== two\nTwo\n-> last\nraise n\n== last\n\{n}")
    == ["n 2 14", "a 0 0", "b 0 0"]
}

test "a variable that's needed only because it's raised isn't charged for one that moves with it" {
  first = "variable n: 0, 1, 2\nvariable hat: no, yes\n== one\n* No -> two\n* Yes -> two\nraise n\n"
  expect costs_in(first + "set hat to yes\n== two\n\{hat}\n-> last\nraise n\n== last")
    == ["hat 1 7", "a 0 0", "b 0 0", "n 0 0"]
}

// These hold whatever rule shares the cost out, so they can catch a mistake that the model repeats.
test "a copied scene is always charged for, and never to a variable that doesn't change" {
  for tale in writer.sound_tales(300) {
    story = stories.parse(tale.source())
    made = compile.compile(story, 1000, 1)
    situations = made.explored.situations
    passage_of = merge.merge(made.explored.draft).moved_to
    copies = Set.of(List.filled_by(situations.size, at => (situations[at].scene, passage_of[at])))
    has_copies = copies.size > Set.of(situations.map(situation => situation.scene)).size
    expect made.costs.any(cost => cost.lines > 0) == has_copies
    for at, variable in story.variables {
      if tale.distances().all((state, _) => state.values[at] == variable.start) {
        expect made.costs.has(Cost {
          variable: variable.name,
          passages: 0,
          lines: 0,
          worst_scene: none,
        })
      }
    }
  }
}

// Scenes that share a passage are left out, so that each copy belongs to just one scene.
test "between them, the variables are charged for all but the longest copy of every scene" {
  var with_copies = 0
  for tale in writer.sound_tales(1000) {
    story = stories.parse(tale.source())
    made = compile.compile(story, 1000, 1)
    merged = merge.merge(made.explored.draft)
    var copies = Map<Size, Set<Size>>()
    for at, situation in made.explored.situations {
      copies.get_or_insert(situation.scene, Set()).add(merged.moved_to[at])
    }

    var extra_lines = 0
    for scene, own in copies {
      if copies.any((other, theirs) => other != scene and theirs.has_any(own)) { continue }
      lengths =
        own.keys().map(at => layout.passage_height(merged.book.passages[at], english)).sorted()
      extra_lines += lengths[..lengths.size - 1].sum()
    }

    expect made.costs.sum(cost => cost.lines) >= extra_lines
    if extra_lines > 0 { with_copies += 1 }
  }

  expect with_copies > 100
}
