import ./explore
import ./parse/stories

// Ten scenes in a row, each of which shows its own number.
fn row_of_scenes() -> Book {
  source = List.filled_by(9, n => "== s{n}\n{n}\n-> s{n + 1}\n").join("") + "== s9\n9"
  explore.explore(stories.parse(source), 10).draft
}

fn texts(shuffled: Book) -> Text {
  shuffled.passages.map(passage => passage.wording.text).join("")
}

test "the seed decides the order" {
  expect texts(shuffle(row_of_scenes(), 1)) != "0123456789"
  expect texts(shuffle(row_of_scenes(), 1)) == texts(shuffle(row_of_scenes(), 1))
  expect texts(shuffle(row_of_scenes(), 1)) != texts(shuffle(row_of_scenes(), 2))
}

test "with any seed, the story starts at the first passage and reads in order" (seed: Int) {
  passages = shuffle(row_of_scenes(), seed).passages
  var position = 0, seen = copy passages[0].wording.text
  while passages[position].targets is [next] {
    position = next
    seen.add(passages[position].wording.text)
  }

  expect seen == "0123456789"
}
