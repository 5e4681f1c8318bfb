import random
import ./action { Action }
import ./fixtures { old_gardeners_way }
import ./founding { VillageNumber }
import ./puzzle { Puzzle }
import ./replay { present_after }
import ./week { Week, actions_of }

// A slow, plain model: someone who stands in the present, looks round every hour and after every
// deed, and writes down what has changed.
type Witness {
  puzzle: Puzzle,
  week: Week,
  seen: Map<Text, Standing> = Map(),
  notes: List<Entry> = [],
}

fn Witness.look(edit self, now: Time, deed: Int?) {
  present = present_after(@week.village, actions_of(@week.deeds))
  for wish in @puzzle.wishes.filter(wish => wish.asked <= now) {
    before = @seen.get(wish.asker) else Standing.waiting
    change: (Standing, Cause) = match (before, wish.is_met_in(present), deed) {
      (:waiting, true, none) => (:granted, :already_there)
      (:waiting, true, some(number)) => (:granted, :deed(number, :granted))
      (:waiting, false, _) if now >= wish.due => (:missed, :too_late)
      (:granted, false, some(number)) => (:erased(number), :deed(number, :erased))
      (:erased(_), true, some(number)) => (:granted, :deed(number, :restored))
      else => continue
    }

    @seen[wish.asker] = change.0
    @notes.push(Entry { wish, at: now, cause: change.1 })
  }
}

fn Witness.spend_hour(edit self, action: Action) {
  start = copy @week.now
  @look(start, none)
  if @week.act(@week.village, action) is none { @look(start, @week.deeds.size - 1) }
  @week.wait_until(start + 60)
}

// Half of the deeds help with today's wishes and half are mischief, since deeds that are wholly
// random would seldom grant anything.
fn pick(edit dice: random.Rng, puzzle: Puzzle, day: Day) -> Action {
  way = old_gardeners_way(puzzle)
  today = way.filter(step => day_of(step.deed.at) == day).map(step => step.deed.action)
  so_far = way.filter(step => step.deed.at < day.dusk()).map(step => step.deed.action)
  earlier = so_far[dice.below(so_far.size)]
  around = earlier.spot().neighbors()
  match dice.below(8) {
    0 => earlier
    1 => :fell(earlier.spot())
    2 => :dig(around[dice.below(around.size)])
    3 => :plant(:poplar, around[dice.below(around.size)])
    else => today[dice.below(today.size)]
  }
}

// Plays a week of mischief, and returns how many favors were erased.
fn check_week(village: VillageNumber, seed: Int) -> Int {
  puzzle = Puzzle(village)
  var dice = random.new(seed), witness = Witness { puzzle, week: Week(village) }, erasures = 0
  for day in Day.all {
    while not witness.week.is_evening() { witness.spend_hour(pick(edit dice, puzzle, day)) }
    witness.look(day.dusk(), none)
    history = History(puzzle, witness.week.deeds)
    entries = ledger(history, day)
    expect entries.map(entry => entry.at) == witness.notes.map(note => note.at)
    expect witness.notes.all(note => entries.has(note))
    for request in requests(history, day.dusk()) {
      expect witness.seen.get(request.wish.asker) == request.standing
    }

    erasures += witness.notes.count(note => note.cause is :deed(_, :erased))
    expect erasure_count(history) == erasures
    witness.notes.clear()
    witness.week.sleep()
  }

  erasures
}

test "each evening's ledger and board say just what a witness saw" {
  set_time_limit(120s)
  expect check_week(1, each(0..25)) > 0
}

test "and so they do in every other village" {
  set_time_limit(120s)
  village: VillageNumber = each(2..=100)

  // A week of mischief can happen to erase nothing, and then another is played.
  expect [0, 1, 2].any(week => check_week(village, 100 * week + village) > 0)
}
