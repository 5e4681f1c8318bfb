import random
import ./action { Action }
import ./founding { VillageNumber, untouched_village }
import ./spot { Spot, all_spots }
import ./tree { Species }
import ./village { Village }
import ./wishes { Wish, first_wishes }

pub fn wish_of(asker: Str) -> Wish {
  first_wishes.first_where(wish => wish.asker == asker) else panic("nobody has that name")
}

// All that the gardener could do on one spot.
pub fn deeds_on(spot: Spot, village: Village) -> List<Action> {
  stones = all_spots.filter(from => village.plot(from).cover == :stone)
  tried = Species.all.map(species => Action.plant(species, spot))
    + [:prune(spot), :fell(spot), :dig(spot), :fill(spot)]
    + stones.map(from => Action.move_stone(from, spot))
  tried.filter(action => action.refusal(village) is none)
}

pub fn any_deed(edit dice: random.Rng, village: Village) -> Action {
  loop {
    choices = deeds_on(all_spots[dice.below(all_spots.size)], village)
    if not choices.is_empty() { return choices[dice.below(choices.size)] }
  }
}

pub fn random_deeds(edit dice: random.Rng, number: VillageNumber, count: Int) -> List<Action> {
  var village = untouched_village(number), actions = List<Action>()
  for _ in 0..count {
    action = any_deed(edit dice, village)
    action.perform(edit village)
    actions.push(action)
  }

  actions
}
