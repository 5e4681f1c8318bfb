// Whether a player who goes by the page's words alone can tell where a poplar will leave a log.
import ../rules/action { Action }
import ../rules/fixtures { old_gardeners_way }
import ../rules/founding { VillageNumber }
import ../rules/puzzle { Puzzle }
import ../rules/replay { past_after, replay }
import ../rules/spot { Spot, all_spots, at }
import ../rules/village { Village }
import ./needs { hint }
import ./story { describe_event }

// The bank that the hint gives for a marked plot, to a reader who heeds just what it says.
fn hinted_bank(marked: Spot, past: Village) -> Spot? {
  words = hint(:log_bridge)
  (near, far) = (try marked.shifted(-1, 0), past.plot(try marked.shifted(1, 0)))
  if words.contains("no building") and far.ground is :built(_) { return none }
  if words.contains("no water") and far.water != :dry { return none }
  if past.plot(near).is_open_meadow() { near } else { none }
}

// An old poplar falls on a sapling here, and the journal says so.
const crushed_banks: List<(VillageNumber, Spot)> = [
  (64, at("D1")), (73, at("C4")), (87, at("B4")), (100, at("D2")),
]

test "in every village, each bank that a log's hint allows grants the wish, and there's one" {
  number: VillageNumber = each(1..=100)
  way = old_gardeners_way(Puzzle(number))
  for i, step in way {
    if step.wish.need != :log_bridge { continue }
    earlier = way[..i].map(done => done.deed.action)
    past = past_after(number, earlier)
    banks = step.wish.area.spots().filter_map(marked => hinted_bank(marked, past))
    expect banks.has(step.deed.action.spot())
    for bank in banks {
      century = replay(number, earlier + [Action.plant(:poplar, bank)])
      is_crushed = crushed_banks.has((number, bank))
      expect step.wish.is_met_in(century.village) != is_crushed
      expect century.events.any(event => event.spot == bank and event.what is :crushed(_))
        == is_crushed
    }
  }
}

test "wherever a poplar falls, the page says that it left no log just when it didn't, and why" {
  number: VillageNumber = each(1..=100)
  past = past_after(number, [])
  for root in all_spots.filter(spot => past.plot(spot).is_open_meadow()) {
    century = replay(number, [:plant(:poplar, root)])
    fall = "In 2007 the poplar at {root.name()} blew down"
    told = century.events.map(describe_event).first_where(it => it.starts_with(fall)) else continue
    beneath = [1, 2].filter_map(step => root.shifted(step, 0)).map(spot => past.plot(spot).ground)
    causes = beneath.filter_map(ground => if ground is :built(it) {
      "hit the {it.name}"
    } else {
      none
    }) + if beneath.size < 2 { ["fell out of the village"] } else { [] }

    if century.village.plot(root).cover is :log(_) {
      expect told == "{fall}."
    } else {
      expect causes.any(cause => told == "{fall} and left no log, since it {cause}.")
    }
  }
}
