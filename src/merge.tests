import ./explore
import ./parse/stories

// The texts that are left of a story in which the reader first chooses whether to be kind.
fn merged_texts(later_scenes: Str) -> List<Text> {
  opening = "variable kind: no, yes\n== start\nStart\n* Help -> a\nset kind to yes\n* Pass -> a\n"
  draft = explore.explore(stories.parse(opening + later_scenes), 100).draft
  merge(draft).book.passages.map(passage => passage.wording.text)
}

// This shows nothing, but keeps `kind` from being forgotten before the copies are made.
const glance = `{if kind}{end}`

test "a scene is copied while memory matters, and not afterward" {
  face = `{if kind}Smile{else}Frown{end}`
  expect merged_texts("== a\nRoad\n-> b\n== b\n{face}\n-> c\n== c\nHome{each("", glance)}")
    == ["Start", "Road", "Road", "Smile", "Frown", "Home"]
}

test "copies of a loop merge" {
  expect merged_texts("== a\nLeft\n-> b\n== b\nRight{glance}\n-> a") == ["Start", "Left", "Right"]
}

test "copies stay apart if only a label differs, or only what's on offer" {
  choices = each("* Go\{if kind} gladly\{end} -> b", "* Go -> b\n* Go -> b\nonly if kind")
  expect merged_texts("== a\nRoad\n{choices}\n== b\nHome") == ["Start", "Road", "Road", "Home"]
}

test "different scenes merge if they read alike" {
  expect merged_texts("== a\nRoad\n* Walk -> b\n* Run -> c\n== b\nAt home\n== c\nAt\n  home")
    == ["Start", "Road", "At home"]
}

test "a letter whose accent comes after a tag reads like the accented letter" {
  accented = each("ile\{if kind or not kind}\u{323}\{end}", "ile\\\u{323}")
  expect merged_texts("== a\nRoad\n* Walk -> b\n* Run -> c\n== b\n{accented}\n== c\nil\u{1eb9}")
    == ["Start", "Road", "il\u{1eb9}"]
}
