import /src/story { Mistake }

fn declare(text: Str) -> Variable {
  var tokens = Tokens(text, 1)
  parse(edit tokens, [Variable { name: "letter", values: ["no", "yes"] }])
}

fn complaint(text: Str) -> Text {
  _ = declare(text) catch Mistake(mistake) { return mistake.message }
  "accepted"
}

fn numbers(count: Size) -> Text { List.filled_by(count, number => "{number}").join(", ") }

test "a variable starts at its first value, unless it names another" {
  expect declare("trust: low, high")
    == Variable { name: "trust", values: ["low", "high"], start: 0 }
  expect declare("mood: -1, 0, 1 (starts at 0)").start == 1
  expect declare("n: {numbers(256)} (starts at 255)").start == 255
}

test "a mistake says what was wrong" {
  expect complaint("letter: a") == "there's already a variable called 'letter'"
  expect complaint("end: a") == "a variable can't be called 'end'"
  expect complaint("x: at") == "a value can't be called 'at'"
  expect complaint("x:") == "expected a value"
  expect complaint("x: a b") == "expected nothing more at 'b'"
  expect complaint("x: a, a") == "'a' is listed twice"
  expect complaint("x: a (starts at b)") == "'x' can't be 'b', only a"
  expect complaint("x: 2, 1, 0") == "list numbers from the lowest to the highest"
  expect complaint("x: {numbers(257)}") == "there can be 256 values at most"
}
