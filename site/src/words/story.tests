import ../rules/fixtures { answer_to, wish_of }
import ../rules/spot { at }

// Grants a wish, does these things, and explains the last of them.
fn why(asker: Str, then: [Action]) -> Text? {
  actions = answer_to(asker) + then
  explain_loss(actions, actions.size - 1, wish_of(asker))
}

expect why("Amara", [:plant(:poplar, at("D6"))])
  == "In 1964 the apple at C5 died in the shade of the poplar at D6."

expect why("Bryn", [:plant(:poplar, at("E9"))])
  == "In 2007 the willow at G9 was crushed by the poplar from E9."

expect why("Bryn", [:move_stone(at("E5"), at("F4"))]) == "In 1947 the willow at G9 died of thirst."
expect why("Mabel", [:dig(at("G3"))]) == "In 1947 the oak at I2 rotted in the wet ground."
expect why("Tom", [:move_stone(at("E5"), at("F4"))]) == "The water no longer reaches F7."
expect why("Tom", [:move_stone(at("E5"), at("F8"))]) == "The water at F7 no longer runs."
expect why("Tom", [:dig(at("G7"))]) == "The log’s far end now lies in water."
expect why("Mr. Finch", [:plant(:willow, at("D2"))]) == "The tree at D2 now shades C1."
expect why("Edith", [:fell(at("A4"))]) is none

test "a favor can hang on a tree's daughter" {
  actions = [Action.plant(:oak, at("C4")), :prune(at("C4"))]
  expect explain_loss(actions, 1, wish_of("Ms. Vale")) == "The oak at C6 never sprouted."
}

test "a deed's consequences leave out what would have happened anyway" {
  story = consequences([:dig(at("G4"))], 0)
  expect story.caused.map(describe_event) == ["In 1947 the oak at I5 rotted in the wet ground."]
  expect story.prevented.map(describe_event) == [
    "In 1954 a jay carried an acorn from I5 to I7.",
    "In 1989 a jay carried an acorn from I7 to I9.",
  ]
}
