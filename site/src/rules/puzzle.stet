// What a village asks of its gardener, and one way to give it.
import ./clock { Day, Time, hour }
import ./devise { devise }
import ./first_village { first_answers, nobody_asks_twice }
import ./founding { VillageNumber }
import ./week { Deed }
import ./wishes { Answer, Wish }

// One of the old gardener's deeds, with the wish that it's for.
pub data Step { deed: Deed, wish: Wish }

pub type Puzzle {
  pub readonly village: VillageNumber,
  pub readonly wishes: List<Wish>,
  way: List<Step>,
}
  claim @wishes.size == 15 and @wishes.all_distinct(wish => wish.asker)
  claim every step in @way { step.wish.asked <= step.deed.at }

// This grows dozens of centuries, so keep its result.
pub fn Puzzle.new(village: VillageNumber) -> Puzzle {
  claim result.village == village

  answers = answers_in(village)
  Puzzle { village, wishes: answers.map(answer => answer.wish), way: timetable(answers) }
}

// A village's wishes in the order of asking, each with the actions that grant it.
pub fn answers_in(village: VillageNumber) -> List<Answer> {
  proof nobody_asks_twice()
  if village == 1 { first_answers } else { devise(village) }
}

// The old gardener's way, which can't be had until Friday evening.
pub fn Puzzle.way_at(self, now: Time) -> List<Step>? {
  claim (result is none) == (now < (4 * 24 + 20) * 60)

  if now == Day.friday.dusk() { @way } else { none }
}

// Each deed begins as its wish is asked or as the last deed ends, so a player whose clocks are
// paused can keep to it exactly.
fn timetable(answers: [Answer]) -> List<Step> {
  claim every step in result { step.wish.asked <= step.deed.at }

  var steps = List<Step>(), free_from = 0
  for answer in answers {
    for action in answer.actions {
      at = max(free_from, answer.wish.asked)
      steps.push(Step { deed: Deed { action, at }, wish: answer.wish })
      free_from = at + hour
    }
  }

  steps
}
