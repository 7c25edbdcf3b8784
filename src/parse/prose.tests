import /src/play { Situation }
import /src/story { Scene, Story, Value }

const declared: List<Variable> = [Variable { name: "coins", values: ["0", "1", "2"] }]

// What a reader with so many coins sees, or else the mistake.
fn shown(source: Str, coins: Value = 0) -> Text {
  pieces = parse(lines.decode(source), declared) catch Mistake(e) { return "{e.line}: {e.message}" }
  story = Story { variables: declared, scenes: [Scene { line: 1, name: "a", text: pieces }] }
  play.view(story, Situation { scene: 0, values: [coins] }).wording.text
}

test "branches can be chained and nested" {
  chained = `You have {if coins is 0}nothing{else if coins is 1}a coin{else}{coins} coins{end}.`
  nested = `You have {if coins is not 0}{if coins is 1}a coin{else}2 coins{end}{else}nothing{end}.`
  source = each(chained, nested)
  expect shown(source, 0) == "You have nothing."
  expect shown(source, 1) == "You have a coin."
  expect shown(source, 2) == "You have 2 coins."
}

test "a hidden line doesn't split its paragraph, and a hidden paragraph leaves no gap" {
  expect shown("A\n\{if coins is 1}B\{end}\nC") == "A C"
  source = "A\n\n\{if coins is 1}\nB\n\nC\n\{end}\n\nD"
  expect shown(source, 0) == "A\nD"
  expect shown(source, 1) == "A\nB\nC\nD"
}

expect shown(`\* \{coins\} \\ \₦`) == `* {coins} \ ₦`

test "a mistake is reported at its own line" {
  expect shown("A\n\{if coins is 1}\nB") == `2: this {if} has no {end}`
  expect shown("A\nB\{end}") == `2: this {else} or {end} has no {if}`
  expect shown(`{if coins is 1}A{else}B{else}C{end}`) == `1: only {end} can follow {else}`
  expect shown(`{if coins is 1}A{end if}`) == "1: expected nothing more at 'if'"
  expect shown(`{coins`) == `1: this { has no } on its line`
  expect shown(`coins}`) == `1: this } has no {`
  expect shown(`{naira}`) == "1: there's no variable called 'naira'"
  expect shown(`A\`) == "1: a line can't end with a backslash"
  expect shown(`{if coins is 0}`.repeat(1000)) == `1: this {if} is nested too deeply`
}
