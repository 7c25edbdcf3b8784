// Mistakes that a reader could meet, and the way to them.
import server/scenarios { run_command, write_file }
import /src/model/tales { Tale }
import /src/model/writer
import ./helpers { refusal, with_each_tale, with_story }

// Several choices can have the same label, so this follows them all.
fn leads_to_a_mistake(tale: Tale, steps: [Str]) -> Bool {
  var states = Set.of([tale.start()])
  for step in steps {
    var next = Set<tales.State>()
    for state in states {
      turn = tale.play(state) else continue
      for pick, label in turn.sight.labels {
        words: Str = if label.is_empty() { "(reads on)" } else { label }
        if step == "  s{state.scene}: {words}" { next.add(turn.next[pick]) }
      }
    }

    states = next
  }

  states.any(state => tale.play(state) is none)
}

test "a mistake names its line, and the way there if that matters" with scenarios {
  with_story("== a\n* Go -> b", () => {
    expect run_command("story") == refusal(1, "story:2: there's no scene called 'b'")
    write_file("story", "variable x: no, yes\n== a\n* Go -> b\n== b\n-> c\n== c\n-> a\nonly if x")
    expect run_command("story") == refusal(1, """
      story:6: none of the choices in 'c' is on offer
      A reader gets there by these choices:
        a: Go
        b: (reads on)
      """)
  })
}

test "a variable that's never shown still can't go past its end" with scenarios {
  source = """
    variable steps: 0, 1
    == foot
    * Climb -> landing
        raise steps
    == landing
    * Climb again -> roof
        raise steps
    == roof
    The city lies below.
    """

  with_story(source, () => {
    expect run_command("story") == refusal(1, """
      story:7: can't raise 'steps', which is already '1'
      A reader gets there by these choices:
        foot: Climb
      """)
  })
}

test "a story with a mistake gets no book, and a shortest way to the mistake" with scenarios {
  set_time_limit(120s)
  var long_ways = 0
  with_each_tale(writer.random_tales(300), (_, tale) => {
    broken = tale.distances().filter((state, _) => tale.play(state) is none)
    nearest = broken.values().min() else return
    refused = run_command("story")
    expect refused.exit_code == 1 and refused.stdout == ""
    steps = refused.stderr.lines().filter(line => line.starts_with("  "))
    expect steps.size == nearest and leads_to_a_mistake(tale, steps)
    if nearest > 1 { long_ways += 1 }
  })

  expect long_ways > 10
}
