// A save holds only deeds, and is replayed by today's rules. If one of these fails, the change
// would make players' saves unreadable, or give them another village.
import codec
import json
import sha256
import ./fixtures { deeds_on }
import ./founding { VillageNumber, untouched_village }
import ./history { History }
import ./ledger { requests }
import ./puzzle { Puzzle }
import ./spot { Spot, all_spots, side }
import ./week { Week }

// It has every kind of deed, and of tree.
const saved_in_january_2027: Text = [
  `{"deeds":[`,
  `{"action":{"plant":["oak",{"column":0,"row":3}]},"at":483},`,
  `{"action":{"plant":["apple",{"column":2,"row":4}]},"at":551},`,
  `{"action":{"prune":{"column":2,"row":4}},"at":611},`,
  `{"action":{"plant":["poplar",{"column":4,"row":6}]},"at":1199},`,
  `{"action":{"dig":{"column":4,"row":7}},"at":1920},`,
  `{"action":{"dig":{"column":3,"row":7}},"at":2045},`,
  `{"action":{"move_stone":[{"column":3,"row":6},{"column":2,"row":0}]},"at":2230},`,
  `{"action":{"fell":{"column":0,"row":3}},"at":2300},`,
  `{"action":{"plant":["willow",{"column":3,"row":2}]},"at":3360},`,
  `{"action":{"fill":{"column":4,"row":7}},"at":3420}`,
  `],"now":3487}`,
].join("")

test "an old save is still read, and its favors stand as they did" {
  week = json.decode<Week>(saved_in_january_2027)
  expect week.village == 1
  asked = requests(History(Puzzle(week.village), week.deeds), week.now)
  expect asked.map(request => (request.wish.asker, request.standing)) == [
    ("Edith", :erased(7)),
    ("Pip", :missed),
    ("Tom", :granted),
    ("Amara", :granted),
    ("Noor", :erased(9)),
    ("Mr. Finch", :granted),
    ("Lucien", :granted),
    ("Greta", :waiting),
  ]
}

// Ten deeds suit grass, six a ditch, five the brook, two a wild tree and one a pruned tree.
fn openings(spot: Spot) -> Text {
  village = untouched_village(1)
  if village.plot(spot).cover == :stone {
    " *"
  } else {
    "{deeds_on(spot, village).size}".pad_start(2)
  }
}

test "each plot allows the deeds that it always did, and the stones lie where they did" {
  expect all_spots.map(openings).chunks(side).map(row => row.join(" ")) == [
    " 0 10 10 10  5  2  0  1  0",
    "10 10 10 10  5 10 10 10 10",
    "10  0 10 10  5  5 10  6  *",
    "10 10 10 10 10  5 10  6 10",
    " 0 10 10 10  *  5  0  6  2",
    " 2 10 10 10 10  5 10  6 10",
    "10 10 10  * 10  5 10 10 10",
    " 0 10 10 10 10  5 10 10 10",
    " * 10 10 10 10  5 10  * 10",
  ]
}

// All that a save relies on in one village. The pleas are left out, so that they can be reworded.
fn inventory(number: VillageNumber) -> List<Text> {
  plots = untouched_village(number).plots.map(plot => match (plot.ground, plot.cover) {
    (:built(landmark), _) => "{landmark.name}"
    (:bed, _) => "bed"
    (:ditch, _) => "ditch"
    (_, :tree(tree)) => "{tree.species.name} {tree.age} {tree.is_pruned}"
    (_, :stone) => "stone"
    else => "grass"
  })

  plots + Puzzle(number).wishes.map(wish => {
    "{wish.asker} {wish.need.name} {wish.area.name()} {wish.asked} {wish.due}"
  })
}

test "each number gives the land and the wishes that it always has" {
  set_time_limit(120s)
  everything = List.filled_by(100, i => inventory(i + 1).join(",")).join("\n")
  expect codec.hex(sha256.sha256(everything))
    == "12b3f8a139c6833af62b455d615c4c1e99f7c738d9a79fe02afc267503e80ff6"
}
