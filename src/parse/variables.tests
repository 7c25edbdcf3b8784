import /src/helpers { complaint }

fn declare(text: Str) -> Variable {
  var tokens = Tokens(text, 1)
  parse(edit tokens, [Variable { name: "letter", values: ["no", "yes"] }])
}

fn numbers(count: Size) -> Text { List.filled_by(count, number => "{number}").join(", ") }

test "a variable starts at its first value, unless it names another" {
  expect declare("trust: low, high")
    == Variable { name: "trust", values: ["low", "high"], start: 0 }
  expect declare("mood: -1, 0, 1 (starts at 0)").start == 1
  expect declare("n: {numbers(256)} (starts at 255)").start == 255
}

test "a mistake in a variable's declaration says what was wrong" {
  expect complaint(declare, "letter: a") == "1: there's already a variable called 'letter'"
  expect complaint(declare, "end: a") == "1: a variable can't be called 'end'"
  expect complaint(declare, "x: at") == "1: a value can't be called 'at'"
  expect complaint(declare, "x:") == "1: expected a value"
  expect complaint(declare, "x: a b") == "1: expected nothing more at 'b'"
  expect complaint(declare, "x: a, a") == "1: 'a' is listed twice"
  expect complaint(declare, "x: a (starts at b)") == "1: 'x' can't be 'b', only a"
  expect complaint(declare, "x: 2, 1, 0") == "1: list numbers from the lowest to the highest"
  expect complaint(declare, "x: {numbers(257)}") == "1: there can be 256 values at most"
}

const split_amount =
  "1: a comma would split this amount in two. Write 1500 for 1,500, or put a space after the comma"

test "an amount that's written with commas is never read as several values" (amount: u32) {
  (before, after) =
    each(("", ""), ("-", ""), ("0, ", ""), ("0,", ", lots"), ("N", "k (starts at 0)"))
  typed = Int(amount).with_commas()
  if amount >= 1000 {
    expect complaint(declare, "naira: {before}{typed}{after}") == split_amount
  } else {
    expect declare("naira: broke, {typed}, rich").values == ["broke", typed, "rich"]
  }
}

test "a comma is refused just where it could be part of an amount" {
  (first, ends_in_digit) =
    each(("0", true), ("-1", true), ("ọ1", true), ("1k", false), ("ọ", false))
  gap = each(",", ", ", " ,", ",\u{a0}")
  (second, has_three_digits) = each(
    ("5", false),
    ("50", false),
    ("500", true),
    ("500ọ", true),
    ("5000", false),
    ("50k0", false),
    ("k500", false),
  )

  list = "none, {first}{gap}{second}, all"
  if ends_in_digit and gap == "," and has_three_digits {
    expect complaint(declare, "x: {list}") == split_amount
  } else {
    expect declare("x: {list}").values == ["none", first, second, "all"]
  }
}

test "a comma in an amount comes before any other complaint about the list" {
  list = each("0,100,200", "0, 2,000", "1,500, 2,500", "at, 1,500", "₦1,500", "{numbers(257)},999")
  expect complaint(declare, "x: {list}") == split_amount
  expect complaint(declare, "x: 0, 1500 (starts at 1,500)") == "1: 'x' can't be '1', only 0, 1500"
}
