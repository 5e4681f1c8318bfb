import ./first_village { first_wishes }
import ./history { History }
import ./ledger { erasure_count, favors_standing, requests }
import ./week { Week }

test "in every village, the old gardener's way grants all fifteen wishes and erases none" {
  village: VillageNumber = each(1..=100)
  puzzle = Puzzle(village)
  var week = Week(village)
  for step in puzzle.way {
    // The player waits only for a caller or for the night, as the page's buttons do.
    while week.now < step.deed.at {
      caller = puzzle.wishes.first_where(wish => wish.asked > week.now) else panic("nobody is left")
      week.wait_until(caller.asked)
      week.sleep()
    }

    expect week.now == step.deed.at
    expect week.act(week.village, step.deed.action) is none
  }

  history = History(puzzle, week.deeds)
  expect favors_standing(requests(history, Day.friday.dusk())) == 15
  expect erasure_count(history) == 0

  // Each wish is granted by the last of the deeds that are said to be for it.
  for wish in puzzle.wishes {
    expect puzzle.way.find_last_where(step => step.wish == wish) is some(deed)
      and history.effect(deed, wish) == :granted
  }
}

expect Puzzle(1).wishes == first_wishes and Puzzle(1).way.size == 22
