// The tests in this folder and in main.tests run the real command on a simulated machine, where the
// story is in the file "story" and a saved book is in "book".
import server/scenarios { CommandResult, read_file, run_command, write_file }
import /src/main
import /src/model/tales { Tale }

pub const ferry: [u8] = embed "../../examples/last-ferry.story"
pub const toll: [u8] = embed "../../test/paged/toll.story"

pub const knock = """
  title: Knock
  == door
  A door.
  * Knock -> inside
  == inside
  It opens.
  """

pub const knock_book =
  "Knock\n\n\n— 1 —\n\nA door.\n\nKnock\tturn to 2\n\n\n— 2 —\n\nIt opens.\n\nTHE END\n\n\n"

// A story with this text in the scene that starts at line 5.
pub fn on_the_road(text: Str) -> Text {
  "variable wet: no, yes\n== gate\n* Wait -> road\n* Run -> town\n== road\n{text}\n== town\nHome.\n"
}

pub fn with_story(source: [u8], body: fn()) {
  scenarios.run(main.main, autostart: false, () => {
    write_file("story", source)
    body()
  })
}

// Makes each tale the story in turn, all on one machine, and passes it on with its index.
pub fn with_each_tale(all_tales: [Tale], body: fn(Int, Tale)) {
  scenarios.run(
    main.main,
    autostart: false,
    () => for index, tale in all_tales {
      write_file("story", tale.source())
      body(index, tale)
    },
  )
}

pub fn printed_book(options: Str, is_saved: Bool = false) -> Text {
  ran = run_command(if is_saved { "story {options} -o book" } else { "story {options}" })
  expect ran.exit_code == 0
  if is_saved { read_file("book") else panic("no book was saved") } else { ran.stdout }
}

// Expects this book and the same report, whether the book is printed or saved. `totals` is how the
// report's first line has to end.
pub fn expect_book(source: [u8], options: Str, expected: [u8], totals: Str? = none) {
  with_story(source, () => {
    printed = run_command("story {options}")
    expect printed.exit_code == 0 and printed.stdout == expected.utf8_lossy()
    if totals is some(ending) { expect printed.stderr.lines()[0].ends_with(", {ending}") }
    expect run_command("story {options} -o book") == CommandResult { stderr: printed.stderr }
    expect read_file("book") == printed.stdout
  })
}

pub fn refusal(exit_code: u8, message: Str) -> CommandResult {
  CommandResult { exit_code, stderr: "turnto: {message}\n" }
}

// Expects exit code 1, no book and one message, which names this line.
pub fn expect_refusal_at(line: Int) {
  for command in ["story", "story -o book"] {
    refused = run_command(command)
    expect refused.exit_code == 1 and refused.stdout == "" and read_file("book") is none
    expect refused.stderr.starts_with("turnto: story:{line}: ") and refused.stderr.lines().size == 1
  }
}
