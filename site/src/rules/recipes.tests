import ./founding { VillageNumber }
import ./replay { are_all_allowed, past_after, present_after }
import ./spot { all_spots, at }

fn untouched(number: VillageNumber) -> Garden {
  past = past_after(number, [])
  spare_stone = all_spots.first_where(spot => past.plot(spot).cover == :stone)
  Garden { past, present: present_after(number, []), spare_stone }
}

test "the recipes include the first village's own answers" {
  garden = untouched(1)
  expect garden.recipes(:shade, at("B3")).has([:plant(:oak, at("A4"))])
  expect garden.recipes(:apples, at("C5")) == [[:plant(:apple, at("C5")), :prune(at("C5"))]]
  expect garden.recipes(:log_bridge, at("F7")) == [[:plant(:poplar, at("E7"))]]
  expect garden.recipes(:pond, at("D8")) == [[:dig(at("E8")), :dig(at("D8"))]]
  expect garden.recipes(:mossy_stone, at("E5")).has([:plant(:willow, at("E4"))])
  expect garden.recipes(:current, at("H5"))
    == [[:dig(at("G4")), :dig(at("G6")), :move_stone(at("I3"), at("F5"))]]
}

test "no recipe is long, or has a deed that would be refused" {
  number: VillageNumber = each(1..=100)
  garden = untouched(number)
  for need in Need.all {
    for recipe in all_spots.flat_map(spot => garden.recipes(need, spot)) {
      expect 1 <= recipe.size <= 3 and are_all_allowed(number, recipe)
    }
  }
}
