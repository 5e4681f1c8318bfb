import ../rules/fixtures { answer_to, wish_of }
import ../rules/spot { at }

fn why_last(asker: Str, actions: [Action]) -> Text? {
  sentences = explain_loss(Change(1, actions, actions.size - 1), wish_of(asker))
  if sentences.is_empty() { none } else { sentences.join(" ") }
}

// Grants a wish, does these things, and explains the last of them.
fn why(asker: Str, then: [Action]) -> Text? { why_last(asker, answer_to(asker) + then) }

expect why("Amara", [:plant(:poplar, at("D6"))])
  == "In 1964 the apple at C5 died in the shade of the poplar at D6."

expect why("Bryn", [:plant(:poplar, at("E9"))])
  == "In 2007 the willow at G9 was crushed by the poplar from E9."

expect why("Bryn", [:move_stone(at("E5"), at("F4"))]) == "In 1947 the willow at G9 died of thirst."
expect why("Mabel", [:dig(at("G3"))]) == "In 1947 the oak at I2 rotted in the wet ground."
expect why("Tom", [:move_stone(at("E5"), at("F4"))]) == "The water no longer reaches F7."
expect why("Tom", [:move_stone(at("E5"), at("F8"))]) == "The water at F7 no longer runs."
expect why("Tom", [:dig(at("G7"))]) == "The log’s far end now lies in water."
expect why("Mr. Finch", [:plant(:willow, at("D2"))]) == "The tree at D2 now shades C1."

expect why("Tom", [:plant(:poplar, at("C7"))])
  == "In 2007 the poplar at E7 was crushed by the poplar from C7."

expect why("Noor", [
  :dig(at("D9")), :dig(at("E9")), :dig(at("E7")), :move_stone(at("D7"), at("E8")), :dig(at("D7")),
  :move_stone(at("E5"), at("F8")),
]) == "The brook now rushes through D8. The brook now rushes through D9."

expect why("Edith", [:fell(at("A4"))]) is none
expect why("Tom", [:prune(at("E7"))]) is none

test "a favor can hang on a tree's daughter" {
  actions = [Action.plant(:oak, at("C4")), :prune(at("C4"))]
  expect why_last("Ms. Vale", actions) == "The oak at C6 never sprouted."
}

test "a dead tree is lost if it lives on, or dies too soon" {
  garden = answer_to("Greta") + answer_to("Kenji")
  expect why_last("Kenji", garden + [:plant(:poplar, at("I9"))])
    == "The willow at H7 never died in the shade of the oak at I8, and is still in leaf."
  expect why_last("Kenji", garden + [:prune(at("H7"))])
    == "In 1986 the willow at H7 died in the shade of the oak at I8. Nothing is left of it."
  expect why_last("Kenji", garden + [:fell(at("H7"))]) is none
}

test "a deed that does two kinds of harm is blamed for both" {
  expect why("Dr. Osei", [:move_stone(at("E5"), at("E2"))])
    == "The stone is gone from E5. In 1947 the willow at E4 died of thirst."
  expect why("Dr. Osei", [:move_stone(at("D7"), at("E2"))])
    == "In 1947 the willow at E4 died of thirst."
  expect why("Dr. Osei", [:move_stone(at("E5"), at("A2"))]) is none
}

test "all of the trees that gave shade are accounted for" {
  acorn = Action.plant(:oak, at("C2"))
  expect why_last("Edith", [acorn, :fell(at("C2"))])
    == "The tree at C2 is gone. The oak at C4 never sprouted."
  expect why_last("Edith", [acorn, :prune(at("C2"))])
    == "The tree at C2 now stays low. The oak at C4 never sprouted."
}

test "a thing that stood on several plots is accounted for on each" {
  willows = [Action.plant(:willow, at("D1")), :plant(:willow, at("D3"))]
  expect why_last("Lucien", willows + [:plant(:poplar, at("C2"))])
    == "In 1964 the willow at D1 died in the shade of the poplar at C2. "
      + "In 1964 the willow at D3 died in the shade of the poplar at C2."

  // Each stone has a willow of its own.
  expect why("Dr. Osei", [
    :move_stone(at("D7"), at("E6")), :plant(:willow, at("E7")), :move_stone(at("E6"), at("E2")),
  ])
    == "In 1947 the willow at E4 died of thirst. The stone is gone from E6. "
      + "In 1947 the willow at E7 died of thirst."

  // Two stones share a willow, whose death is told once.
  expect why("Dr. Osei", [:move_stone(at("D7"), at("D5")), :move_stone(at("E5"), at("E2"))])
    == "In 1947 the willow at E4 died of thirst. The stone is gone from E5."
}

test "the death of another tree on the same plot isn't the reason" {
  garden = [
    Action.move_stone(at("E5"), at("D5")), :plant(:oak, at("C3")), :plant(:willow, at("C5")),
  ]
  expect why_last("Dr. Osei", garden) == "The oak at C5 never sprouted."
}

test "an oak that comes a generation later is too young to give shade" {
  expect why_last("Ms. Vale", [:plant(:oak, at("C2")), :plant(:oak, at("C4")), :fell(at("C4"))])
    == "The oak at C6 only sprouted in 1997, and is too young."
}

// Grants a wish, erases it with the first of these deeds, and explains how it stands after the
// rest.
fn why_still(asker: Str, then: [Action]) -> Text {
  answer = answer_to(asker)
  explain_loss(Change(1, answer + then, answer.size), wish_of(asker)).join(" ")
}

test "a deed speaks for itself only until another adds to the harm" {
  (lift, prune) = (Action.move_stone(at("C1"), at("A2")), Action.prune(at("E7")))
  expect why_still("Edith", [:fell(at("A4")), :dig(at("H2"))]) == ""
  expect why_still("Edith", [:fell(at("A4")), :plant(:apple, at("A4"))])
    == "The tree at A4 was replaced by an unpruned apple."
  expect why_still("Tom", [prune, :fell(at("E7"))]) == "The tree at E7 is gone."
  expect why_still("Tom", [prune, :plant(:poplar, at("C7"))])
    == "The tree at E7 was pruned. In 2007 the poplar at E7 was crushed by the poplar from C7."
  expect why_still("Mr. Finch", [lift, :plant(:oak, at("B2"))])
    == "The stone is gone from C1. The tree at B2 now shades C1."
  expect why_still("Mr. Finch", [lift, :dig(at("C1")), :move_stone(at("A2"), at("C1"))])
    == "The grass at C1 is now a ditch."
}

test "a tree that's planted again is judged as it now grows" {
  expect why_still("Pip", [:fell(at("B9")), :plant(:oak, at("B9"))])
    == "The tree at B9 was replaced by an unpruned oak."
  expect why_still("Edith", [:fell(at("A4")), :plant(:willow, at("A4"))])
    == "The tree at A4 was replaced by an unpruned willow. In 1947 the willow at A4 died of thirst."
  expect why_still("Mabel", [:fell(at("I2")), :dig(at("G3")), :plant(:oak, at("I2"))])
    == "In 1947 the oak at I2 rotted in the wet ground."
}

expect why_still("Tom", [:dig(at("G7")), :fell(at("E7"))])
  == "The tree at E7 is gone. The far bank of F7 is now under water."

test "an oak isn't said to have never sprouted where the gardener's own now stands" {
  actions = [
    Action.plant(:oak, at("C3")), :move_stone(at("D7"), at("D5")), :move_stone(at("E5"), at("A2")),
    :move_stone(at("D5"), at("A7")), :fell(at("C3")), :plant(:oak, at("C5")), :prune(at("C5")),
  ]
  expect explain_loss(Change(1, actions, 3), wish_of("Dr. Osei"))
    == ["The stone is gone from D5.", "The tree at C5 now stays low."]
}

test "a deed's consequences leave out what would have happened anyway" {
  story = consequences(1, [:dig(at("G4"))], 0)
  expect story.caused.map(describe_event) == ["In 1947 the oak at I5 rotted in the wet ground."]
  expect story.prevented.map(describe_event) == [
    "In 1954 a jay carried an acorn from I5 to I7.",
    "In 1989 a jay carried an acorn from I7 to I9.",
  ]
}
