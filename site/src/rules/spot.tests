fn names(spots: [Spot]) -> Text { spots.map(spot => spot.name()).join(" ") }

expect names(at("A1").neighbors()) == "B1 A2 B2"
expect names(at("I5").neighbors()) == "H4 I4 H5 H6 I6"
expect names(area("B7", "C8").spots()) == "B7 C7 B8 C8"
expect area("B7", "C8").name() == "B7–C8"
expect area("B3", "B3").name() == "B3"

test "a spot is found again by its name and by its index" (spot: Spot) {
  expect at(spot.name()) == spot
  expect all_spots[spot.index()] == spot
}
