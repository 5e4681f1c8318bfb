// The wishes, deeds and weeks that the tests share.
import random
import ./action { Action }
import ./clock { Day, Time }
import ./first_village { first_answers }
import ./founding { VillageNumber, untouched_village }
import ./puzzle { Puzzle, Step }
import ./spot { Spot, all_spots, at }
import ./tree { Species }
import ./village { Village }
import ./week { Week }
import ./wishes { Answer, Wish }

// These two look someone up in village 1.
pub fn wish_of(asker: Str) -> Wish { find_answer(asker).wish }
pub fn answer_to(asker: Str) -> List<Action> { find_answer(asker).actions }

fn find_answer(asker: Str) -> Answer {
  first_answers.first_where(answer => answer.wish.asker == asker) else panic("nobody has that name")
}

// All that the gardener could do on one spot.
pub fn deeds_on(spot: Spot, village: Village) -> List<Action> {
  stones = all_spots.filter(from => village.plot(from).cover == :stone)
  tried = Species.all.map(species => Action.plant(species, spot))
    + [:prune(spot), :fell(spot), :dig(spot), :fill(spot)]
    + stones.map(from => Action.move_stone(from, spot))
  tried.filter(action => action.refusal(village) is none)
}

pub fn any_deed(edit dice: random.Rng, village: Village) -> Action {
  loop {
    choices = deeds_on(all_spots[dice.below(all_spots.size)], village)
    if not choices.is_empty() { return choices[dice.below(choices.size)] }
  }
}

pub fn random_deeds(edit dice: random.Rng, number: VillageNumber, count: Int) -> List<Action> {
  var village = untouched_village(number), actions = List<Action>()
  for _ in 0..count {
    action = any_deed(edit dice, village)
    action.perform(edit village)
    actions.push(action)
  }

  actions
}

pub fn old_gardeners_way(puzzle: Puzzle) -> List<Step> {
  puzzle.way_at(Day.friday.dusk()) else panic("it's Friday evening")
}

pub fn rest_until(edit week: Week, time: Int) {
  while week.now < time {
    week.sleep()
    week.wait_until(time)
  }
}

// Nothing has been done by this time.
pub fn idle_week(now: Time, village: VillageNumber = 1) -> Week {
  var week = Week(village)
  rest_until(edit week, now)
  week
}

// An acorn was planted on Monday at 08:00, and nothing has been done since.
pub fn week_with_acorn(plot: Str, now: Time) -> Week {
  var week = Week(1)
  expect week.act(1, :plant(:oak, at(plot))) is none
  rest_until(edit week, now)
  week
}

// The old gardener's way has been followed until this time.
pub fn well_played(village: VillageNumber, now: Time) -> Week { follow_way(Puzzle(village), now) }

pub fn follow_way(puzzle: Puzzle, until: Time) -> Week {
  var week = Week(puzzle.village)
  for step in old_gardeners_way(puzzle).filter(step => step.deed.at < until) {
    rest_until(edit week, step.deed.at)
    expect week.act(week.village, step.deed.action) is none
  }

  rest_until(edit week, until)
  week
}
