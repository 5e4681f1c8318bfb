// Checks each reason for an erased favor against the village, as a player would.
import random
import ../rules/action { Action }
import ../rules/clock { calendar_year }
import ../rules/fate { Change }
import ../rules/fixtures { deeds_on }
import ../rules/founding { VillageNumber }
import ../rules/puzzle { answers_in }
import ../rules/replay { Outcome, past_after, replay }
import ../rules/spot { all_spots, at }
import ../rules/village { Village }
import ../rules/wishes { Wish }
import ./story { describe_event, explain_loss }

// Whether someone who looked at the two pictures and the pins would agree with the sentence.
fn is_so(sentence: Str, wish: Wish, past: Village, century: Outcome) -> Bool {
  present = century.village
  match sentence.replace(",", "").replace(".", "").words().list() {
    ["The", "stone", "is", "gone", "from", plot] => present.plot(at(plot)).cover != :stone
    ["The", "grass", "at", plot, "is", "now", "a", "ditch"] =>
      present.plot(at(plot)).ground == :ditch
    ["The", "tree", "at", near, "now", "shades", plot] => at(plot).neighbors().has(at(near))
      and present.tree(at(near)) is some(tree)
      and tree.casts_shade()
    ["The", "water", "no", "longer", "reaches", plot] => present.plot(at(plot)).water == :dry
    ["The", "water", "at", plot, "no", "longer", "runs"] => present.plot(at(plot)).water == :still
    ["The", "brook", "now", "rushes", "through", plot] => present.plot(at(plot)).water == :running
    ["The", "log’s", "far", "end", "now", "lies", "in", "water"] => wish.area.spots().any(spot => {
      spot.shifted(-1, 0) is some(root)
        and present.plot(root).cover is :log(_)
        and spot.shifted(1, 0) is some(tip)
        and present.plot(tip).water != :dry
    })
    ["The", "far", "bank", "of", plot, "is", "now", "under", "water"] =>
      at(plot).shifted(1, 0) is some(bank) and present.plot(bank).water != :dry
    ["The", "tree", "at", plot, "was", "pruned"] => past.tree(at(plot))?.is_pruned == true
    ["The", "tree", "at", plot, "was", "replaced", "by", _, shape, species] => past.tree(at(plot))
        is some(tree)
      and tree.species.name == species
      and tree.is_pruned == (shape == "pruned")
    ["The", "tree", "at", plot, "is", "gone"] => past.tree(at(plot)) is none
    ["The", "tree", "at", plot, "now", "stays", "low"] => present.tree(at(plot))?.is_pruned == true
    ["The", "oak", "at", plot, "never", "sprouted"] => present.tree(at(plot))?.species != :oak
      and not century.events.any(event => event.spot == at(plot) and event.what is :sprouted(_))
    ["The", "oak", "at", plot, "only", "sprouted", "in", year, ..] =>
      present.tree(at(plot)) is some(oak) and "{calendar_year(present.year - oak.age)}" == year
    ["The", species, "at", plot, "never", ..] =>
      present.tree(at(plot)) is some(tree) and tree.species.name == species
    ["Nothing", "is", "left", "of", "it"] => not wish.is_met_in(present)
    else => century.events.any(event => describe_event(event) == sentence)
  }
}

// Whether the deed's own stone or tree is still as the deed left it.
fn is_left_alone(deed: Action, past: Village, then: Outcome, now: Outcome) -> Bool {
  match deed {
    :fell(root) => past.tree(root) is none
    :move_stone(from, _) => past.plot(from).cover != :stone and past.plot(from).ground == :meadow
    :prune(root) => past.tree(root)?.is_pruned == true
      and (now.village.tree(root) is not none
        or now.events.filter(it => it.spot == root) == then.events.filter(it => it.spot == root))
    else => false
  }
}

// Half of the time it goes back to a plot that has been worked, where stories get tangled.
fn meddle(edit dice: random.Rng, wish: Wish, past: Village, actions: [Action]) -> Action {
  nearby = wish.area.spots().flat_map(spot => spot.neighbors() + [spot])
  worked = actions.map(action => action.spot()).filter(spot => nearby.has(spot))
  brook = all_spots.filter(spot => past.plot(spot).water == :running)
  loop {
    spots = [worked, worked, worked, nearby, nearby, brook][dice.below(6)]
    deeds = deeds_on(dice.choice(spots) else continue, past)
    moves = deeds.filter(deed => deed is :move_stone(_, _))
    others = deeds.filter(deed => not moves.has(deed))
    if dice.choice(if dice.below(4) == 0 { moves } else { others }) is some(deed) { return deed }
  }
}

// Meddles with a favor, and checks its reasons after each deed. Returns how many there were.
fn check_reasons(edit dice: random.Rng, number: VillageNumber, wish: Wish, way: [Action]) -> Int {
  var actions: List<Action> = way, culprit = way.size, count = 0
  for _ in 0..8 {
    actions.push(meddle(edit dice, wish, past_after(number, actions), actions))
    (past, now) = (past_after(number, actions), replay(number, actions))
    if wish.is_met_in(now.village) {
      culprit = actions.size
      continue
    }

    reasons = explain_loss(Change(number, actions, culprit), wish)
    for sentence in reasons.flat_map(
      reason => reason.replace(". ", ".\n").lines().map(it => Text(it))
    ) {
      expect is_so(sentence, wish, past, now)
    }

    then = replay(number, actions[..culprit + 1])
    expect not reasons.is_empty() or is_left_alone(actions[culprit], past, then, now)
    count += reasons.size
  }

  count
}

test "whatever is done after an erasure, its reasons are true, and unsaid only if that's all" {
  set_time_limit(120s)
  number: VillageNumber = each(1, 2, 33, 40, 70, 100)
  var dice = random.new(number), way = List<Action>(), count = 0
  for answer in answers_in(number) {
    way += answer.actions
    for _ in 0..20 { count += check_reasons(edit dice, number, answer.wish, way) }
  }

  expect count > 300
}
