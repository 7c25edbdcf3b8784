import ./parse/stories

const purse = """
  variable coins: 0, 1, 2

  == market
  You have \{coins}.
  * Work -> market
      raise coins if coins is not 2
  * Leave -> home
      only if coins is 2

  == home
  Home.

  == never
  """

test "makes a passage for each situation that can be reached" {
  explored = explore(stories.parse(purse), 100)
  passages = explored.draft.passages
  expect passages.map(passage => passage.wording.text)
    == ["You have 0.", "You have 1.", "You have 2.", "Home."]
  expect passages.map(passage => passage.targets) == [[1], [2], [2, 3], []]
  expect explored.situations.map(situation => situation.scene) == [0, 0, 0, 1]
}

test "the limit is exact" {
  expect explore(stories.parse(purse), 4).situations.size == 4
  expect explore(stories.parse(purse), 3) fails TooManySituations {
    limit: 3,
    scene: "market",
    variables: ["coins"],
  }

  expect explore(stories.parse("== a\n-> a"), 1).situations.size == 1
}

test "a mistake comes with the shortest way to it" {
  broken = stories.parse(purse.replace(" if coins is not 2", ""))
  _ = explore(broken, 100) catch Stuck(stuck) {
    expect stuck.mistake
      == Mistake { line: 6, message: "can't raise 'coins', which is already '2'" }
    expect stuck.steps == List.filled(2, Step { scene: "market", label: "Work" })
    return
  }

  expect false
}
