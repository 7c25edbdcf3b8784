// How the printed book reads, and the order of its passages.
import server/scenarios { run_command }
import /src/model/memory
import /src/model/reader
import /src/model/writer
import ./helpers { ferry, printed_book, with_each_tale, with_story }

const readme: [u8] = embed "../../README.md"
const the_toll: [u8] = embed "../../examples/the-toll.story"

// The text as README.md shows it, in an indented block of its own.
fn as_block(text: Str) -> Text {
  rows = text.trim_end().lines().map(line => "    {line}".trim_end() + "\n")
  "\n\n{rows.join("")}\n"
}

test "README.md shows its first story, and the book and report that it gets" with scenarios {
  with_story(the_toll, () => {
    ran = run_command("story")
    expect ran.exit_code == 0
    for text in [the_toll.utf8_lossy(), ran.stdout, ran.stderr] {
      expect readme.contains(as_block(text))
    }
  })
}

test "the printed book reads as the story does, and has no passage to spare" with scenarios {
  set_time_limit(120s)
  var with_copies = 0, with_merges = 0, with_wrapped_text = 0, with_wrapped_label = 0
  with_each_tale(writer.sound_tales(600), (index, tale) => {
    is_wrapped = index % 3 != 0
    options = if is_wrapped { "--seed {index}" } else { "--seed {index} --no-wrap" }
    printed = printed_book(options, is_saved: index % 2 == 0)
    edition = reader.read_edition(printed, tale, is_wrapped)

    found_at = edition.read_beside(tale)
    expect Set.of(found_at.values()) == Set.of(edition.entries.keys())
    expect edition.alike_pairs().all(((a, b)) => a == b)
    if edition.entries.size > tale.scenes.size { with_copies += 1 }
    if edition.entries.size < memory.situations(tale).size { with_merges += 1 }
    if printed.contains("folded,\nas she said") { with_wrapped_text += 1 }
    if printed.contains("almond\n    tree") { with_wrapped_label += 1 }
  })

  expect with_copies > 75 and with_merges > 150
  expect with_wrapped_text > 10 and with_wrapped_label > 10
}

test "--seed decides the order of the passages, and not the report" with scenarios {
  with_story(ferry, () => {
    usual = run_command("story")
    expect run_command("story --seed 1") == usual
    var books = Set.of([usual.stdout])
    for seed in [0, 2, -2, Int.min_value(), Int.max_value()] {
      shuffled = run_command("story --seed {seed}")
      expect shuffled.exit_code == 0 and shuffled.stderr == usual.stderr
      expect run_command("story --seed {seed}") == shuffled
      books.add(shuffled.stdout)
    }

    expect books.size == 6
    expect run_command("story --seed soon").exit_code == 2
  })
}
