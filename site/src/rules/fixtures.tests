import random
import ./action { Action }
import ./founding { untouched_village }
import ./spot { Spot, all_spots, at }
import ./tree { Species }
import ./village { Village }
import ./wishes { Wish, wishes }

pub fn wish_of(asker: Str) -> Wish {
  wishes.first_where(wish => wish.asker == asker) else panic("nobody has that name")
}

// One way to grant each wish in turn, without ever undoing another.
pub table answer_to(asker: Str) -> List<Action> {
  "Edith"     => [:plant(:oak, at("A4"))]
  "Pip"       => [:plant(:oak, at("B9")), :prune(at("B9"))]
  "Tom"       => [:plant(:poplar, at("E7"))]
  "Amara"     => [:plant(:apple, at("C5")), :prune(at("C5"))]
  "Noor"      => [:dig(at("E8")), :dig(at("D8"))]
  "Mr. Finch" => [:move_stone(at("D7"), at("C1"))]
  "Lucien"    => [:plant(:willow, at("D3"))]
  "Greta"     => [:dig(at("G4")), :dig(at("G6")), :move_stone(at("I3"), at("F5"))]
  "Bryn"      => [:plant(:willow, at("G9")), :prune(at("G9"))]
  "Dr. Osei"  => [:plant(:willow, at("E4"))]
  "Mabel"     => [:plant(:oak, at("I2"))]
  "Kenji"     => [:plant(:willow, at("H7")), :plant(:oak, at("I8"))]
  "Ms. Vale"  => [:plant(:oak, at("A7"))]
  "Sam"       => [:plant(:poplar, at("D1"))]
  "Rosa"      => [:plant(:apple, at("B1"))]
  else        => []
}

// All that the gardener could do on one spot.
pub fn deeds_on(spot: Spot, village: Village) -> List<Action> {
  stones = all_spots.filter(from => village.plot(from).cover == :stone)
  tried = Species.all.map(species => Action.plant(species, spot))
    + [:prune(spot), :fell(spot), :dig(spot), :fill(spot)]
    + stones.map(from => Action.move_stone(from, spot))
  tried.filter(action => action.refusal(village) is none)
}

pub fn any_deed(edit dice: random.Rng, village: Village) -> Action {
  loop {
    choices = deeds_on(all_spots[dice.below(all_spots.size)], village)
    if not choices.is_empty() { return choices[dice.below(choices.size)] }
  }
}

pub fn random_deeds(edit dice: random.Rng, count: Int) -> List<Action> {
  var village = untouched_village(1), actions = List<Action>()
  for _ in 0..count {
    action = any_deed(edit dice, village)
    action.perform(edit village)
    actions.push(action)
  }

  actions
}
