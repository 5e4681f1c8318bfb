// Makes up a village's wishes by working backward from the answers. The old gardener makes
// something that harms no earlier favor, and only then does somebody wish for it.
// Saves rely on every throw of these dice, so any change here gives players other wishes.
import random { Rng }
import ./action { Action }
import ./cast { Villager }
import ./clock { Day, Time }
import ./founding { VillageNumber, untouched_village }
import ./need { Need }
import ./recipes { Garden }
import ./replay { past_after, present_after }
import ./spot { Area, Spot, all_spots }
import ./village { Ground, Village }
import ./wishes { Answer, Wish }

const seed = 2027
const wishes_a_day = 3
const wishes_a_week = 15
const fewest_kinds = 10
const fewest_entangled = 8
const fewest_hours = 7

// Growing a century is slow, so after this many spoiled ones somebody else gets a turn.
const trials_per_villager = 3

pub fn devise(number: VillageNumber) -> List<Answer> {
  claim result.size == 15 and result.all_distinct(answer => answer.wish.asker)

  var dice = random.stream(seed, number)
  loop {
    if try_week(edit dice, number) is some(answers) { return answers }
  }
}

fn try_week(edit dice: Rng, number: VillageNumber) -> List<Answer>? {
  claim if result is some(answers) {
    answers.size == 15 and answers.all_distinct(answer => answer.wish.asker)
  }

  land = untouched_village(number)
  var draft = Draft { number, land, presents: [present_after(number, [])] }
  while draft.answers.size < wishes_a_week {
    find = try draft.find_next(edit dice)
    draft.answers.push(find.answer)
    draft.presents += find.presents
  }

  draft.answers
}

// The week so far, with every present that it has passed through.
type Draft {
  number: VillageNumber,
  land: Village,
  presents: List<Village>,
  answers: List<Answer> = [],
}

// An answer that works, with the present that each of its actions gives.
type Find { answer: Answer, presents: List<Village> }

fn Draft.actions(self) -> List<Action> { @answers.flat_map(answer => answer.actions) }

fn Draft.find_next(self, edit dice: Rng) -> Find? {
  claim if result is some(find) {
    every earlier in @answers { earlier.wish.asker != find.answer.wish.asker }
  }

  past = past_after(@number, @actions())
  claimed = @answers.flat_map(answer => answer.wish.area.spots())
  stones = all_spots.filter(spot => past.plot(spot).cover == :stone and not claimed.has(spot))
  spare_stone = dice.choice(stones.filter(spot => not past.plot(spot).is_channel()))
  garden = Garden { past, present: @presents[@presents.size - 1], spare_stone }
  for villager in @line_up(edit dice) {
    if @answers.any(answer => answer.wish.asker == villager.title) { continue }
    if not @has_room_for(villager.need) { continue }
    if @find_for(edit dice, villager, garden) is some(find) { return find }
  }

  none
}

// Now and then those who need the most room go first, or the easy wishes would crowd them out.
fn Draft.line_up(self, edit dice: Rng) -> List<Villager> {
  var line = dice.sample(Villager.all, Villager.all.size)
  if dice.below(3) == 0 {
    roomy = [Need.current, :dead_tree, :shade, :log_bridge]
    overdue = roomy.filter(need => not @answers.any(answer => answer.wish.need == need))
    line.sort_by(villager => not overdue.has(villager.need))
  }

  line
}

// A kind of thing comes up twice at most, and not within three wishes of itself.
fn Draft.has_room_for(self, need: Need) -> Bool {
  needs = @answers.map(answer => answer.wish.need)
  first = needs.find(need) else return true
  needs.count(other => other == need) == 1
    and needs.size - first > wishes_a_day
    and needs.size - Set.of(needs).size < wishes_a_week - fewest_kinds
}

fn Draft.find_for(self, edit dice: Rng, villager: Villager, garden: Garden) -> Find? {
  claim if result is some(find) { find.answer.wish.asker == villager.title }

  var trials = 0
  for spot in dice.sample(all_spots, all_spots.size) {
    if not @fits_plea(villager, spot) { continue }
    actions = dice.choice(garden.recipes(villager.need, spot)) else continue
    area = @choose_area(edit dice, villager.need, spot) else continue
    (asked, due) = choose_hours(edit dice, @answers.size)
    wish = Wish {
      asker: villager.title,
      plea: villager.plea,
      need: villager.need,
      area,
      asked,
      due,
    }

    answer = Answer { wish, actions }
    if @try_out(answer) is some(presents) { return Find { answer, presents } }
    trials += 1
    if trials == trials_per_villager { break }
  }

  none
}

fn Draft.fits_plea(self, villager: Villager, spot: Spot) -> Bool {
  landmark = villager.beside else return true
  places = if landmark == :bench { [spot] } else { spot.neighbors() }
  places.any(place => @land.plot(place).ground == :built(landmark))
}

// Returns none unless the last action is the one that grants the wish, and none erases a favor.
fn Draft.try_out(self, answer: Answer) -> List<Village>? {
  var actions = @actions(), presents = List<Village>()
  for i, action in answer.actions {
    actions.push(action)
    present = present_after(@number, actions)
    if answer.wish.is_met_in(present) != (i == answer.actions.size - 1) { return none }
    if not @answers.all(earlier => earlier.wish.is_met_in(present)) { return none }
    presents.push(present)
  }

  presents
}

// In columns and rows. The hints for shade and the mill race speak of a single plot.
table shapes(need: Need) -> List<(Int, Int)> {
  :shade or :current => [(1, 1)]
  :log_bridge        => [(1, 1), (1, 2), (1, 3)]
  else               => [(1, 2), (2, 1), (1, 3), (3, 1), (2, 2), (2, 3), (3, 2)]
}

fn Draft.choose_area(self, edit dice: Rng, need: Need, spot: Spot) -> Area? {
  var areas = List<Area>()
  for (columns, rows) in shapes(need) {
    for i in 0..columns * rows {
      from = spot.shifted(-(i % columns), -(i / columns)) else continue
      areas.push(Area { from, to: from.shifted(columns - 1, rows - 1) else continue })
    }
  }

  dice.shuffle(edit areas)
  ground = @land.plot(spot).ground
  areas.first_where(area => @is_fresh(area, need, ground) and @is_crowded_enough(area))
}

// The thing has never been there, so no earlier deed can have granted it or erased it. People wait
// on an area's last plot, so no two share that.
fn Draft.is_fresh(self, area: Area, need: Need, ground: Ground) -> Bool {
  @answers.all(answer => answer.wish.area.to != area.to) and area.spots().all(spot => {
    @land.plot(spot).ground == ground
      and not need.is_at(@land, spot)
      and not @presents.any(present => need.is_at(present, spot))
  })
}

// Whether enough of the week's wishes could still touch an earlier one's plots, if this came next.
fn Draft.is_crowded_enough(self, next: Area) -> Bool {
  areas = @answers.map(answer => answer.wish.area) + [next]
  var loners = 0
  for i, area in areas {
    if not areas[..i].any(earlier => earlier.meets(area)) { loners += 1 }
  }

  loners <= wishes_a_week - fewest_entangled
}

// The hours when a day's first, second and third callers may come. Three deeds for each of them
// would be over by 11:00, 14:00 and 17:00, which is before the earliest deadline of each.
const calling_hours: List<List<Int>> = [[8], [9, 10], [11, 12, 13]]

fn choose_hours(edit dice: Rng, position: Int) -> (Time, Time) {
  day = Day.all[position / wishes_a_day]
  choices = calling_hours[position % wishes_a_day]
  asked = choices[dice.below(choices.size)]
  is_urgent = dice.below(3) == 0
  (day.at(asked), if is_urgent { day.at(asked + fewest_hours) } else { day.dusk() })
}
