// Who asks for what in the first village. The places are close together on purpose, so that the
// easy answer to one wish is often the end of another.
import ./action { Action }
import ./clock { Day, Time }
import ./need { Need }
import ./spot { Area, Spot, area, at }
import ./village { Village }

pub data Wish { key asker: Text, plea: Text, need: Need, area: Area, asked: Time, due: Time }
  where asked < due

// A wish, with the actions that grant it once those before it have been answered.
pub data Answer { wish: Wish, actions: List<Action> }

pub fn Wish.is_met_in(self, village: Village) -> Bool {
  claim result == any spot: Spot { @area.has(spot) and @need.exists(village, spot) }

  @area.spots().any(spot => @need.is_at(village, spot))
}

pub fn Wish.found_in(self, village: Village) -> Spot? {
  claim if result is some(spot) {
    @area.has(spot) and @need.exists(village, spot)
  } else {
    every spot: Spot { not (@area.has(spot) and @need.exists(village, spot)) }
  }

  @area.spots().first_where(spot => @need.is_at(village, spot))
}

pub const first_wishes: List<Wish> = [
  Wish {
    asker: "Edith",
    plea: "My bench bakes by noon, and I’m ninety-one. Could it have been in the shade all along?",
    need: :shade,
    area: area("B3", "B3"),
    asked: Day.monday.at(8),
    due: Day.monday.dusk(),
  },
  Wish {
    asker: "Pip",
    plea: "There’s nothing to climb near the school. I need low branches. It’s an emergency.",
    need: :climbing_tree,
    area: area("B7", "C9"),
    asked: Day.monday.at(9),
    due: Day.monday.dusk(),
  },
  Wish {
    asker: "Tom",
    plea: "Thirty years I’ve waded this brook with the post. One log is all I ask.",
    need: :log_bridge,
    area: area("F6", "F7"),
    asked: Day.monday.at(12),
    due: Day.monday.dusk(),
  },
  Wish {
    asker: "Amara",
    plea: "I’ve promised forty pies for Friday, and the bakery garden hasn’t one apple.",
    need: :apples,
    area: area("B5", "D6"),
    asked: Day.tuesday.at(8),
    due: Day.tuesday.at(16),
  },
  Wish {
    asker: "Noor",
    plea: "My tadpoles have grown legs, and they’re getting out of the jar!",
    need: :pond,
    area: area("C8", "D9"),
    asked: Day.tuesday.at(10),
    due: Day.tuesday.dusk(),
  },
  Wish {
    asker: "Mr. Finch",
    plea: "The cat sleeps on my sermons. A warm stone by the chapel might tempt her off.",
    need: :warm_stone,
    area: area("C1", "D2"),
    asked: Day.tuesday.at(13),
    due: Day.tuesday.dusk(),
  },
  Wish {
    asker: "Lucien",
    plea: "I came to paint a willow weeping by the spring. My train is at three. Where is it?",
    need: :weeping_willow,
    area: area("D1", "D4"),
    asked: Day.wednesday.at(8),
    due: Day.wednesday.at(15),
  },
  Wish {
    asker: "Greta",
    plea: "I’ve bought a watermill, and nobody mentioned that the water goes the other side.",
    need: :current,
    area: area("H5", "H5"),
    asked: Day.wednesday.at(9),
    due: Day.wednesday.dusk(),
  },
  Wish {
    asker: "Bryn",
    plea: "Twelve baskets on order, and not a rod to weave them from.",
    need: :withies,
    area: area("G7", "H9"),
    asked: Day.wednesday.at(13),
    due: Day.wednesday.dusk(),
  },
  Wish {
    asker: "Dr. Osei",
    plea: "My book says a rare moss grows here. It goes to the printer this afternoon.",
    need: :mossy_stone,
    area: area("D5", "E6"),
    asked: Day.thursday.at(8),
    due: Day.thursday.at(15),
  },
  Wish {
    asker: "Mabel",
    plea: "We’ve got a rope and a plank for a swing. We only need the hundred-year-old oak.",
    need: :tall_oak,
    area: area("G2", "I2"),
    asked: Day.thursday.at(9),
    due: Day.thursday.dusk(),
  },
  Wish {
    asker: "Kenji",
    plea: "An owl has been house-hunting all week. She won’t look at anything with leaves.",
    need: :dead_tree,
    area: area("H7", "I9"),
    asked: Day.thursday.at(12),
    due: Day.thursday.dusk(),
  },
  Wish {
    asker: "Ms. Vale",
    plea: "The school choir sings at the wedding, and two altos have fainted already.",
    need: :shade,
    area: area("B7", "B7"),
    asked: Day.friday.at(8),
    due: Day.friday.at(16),
  },
  Wish {
    asker: "Sam",
    plea: "I’m getting married today, and the chapel is over the water. These shoes are hired.",
    need: :log_bridge,
    area: area("E1", "E2"),
    asked: Day.friday.at(9),
    due: Day.friday.dusk(),
  },
  Wish {
    asker: "Rosa",
    plea: "Gran says she was married under apple blossom, right here. I’d love that to be true.",
    need: :blossom,
    area: area("B1", "C2"),
    asked: Day.friday.at(12),
    due: Day.friday.dusk(),
  },
]

pub proof fn nobody_asks_twice() { claim first_wishes.all_distinct(wish => wish.asker) }

// One way to grant each wish in turn, without ever undoing another.
pub table answer_to(asker: Str) -> List<Action> {
  "Edith"     => [:plant(:oak, at("A4"))]
  "Pip"       => [:plant(:oak, at("B9")), :prune(at("B9"))]
  "Tom"       => [:plant(:poplar, at("E7"))]
  "Amara"     => [:plant(:apple, at("C5")), :prune(at("C5"))]
  "Noor"      => [:dig(at("E8")), :dig(at("D8"))]
  "Mr. Finch" => [:move_stone(at("D7"), at("C1"))]
  "Lucien"    => [:plant(:willow, at("D3"))]
  "Greta"     => [:dig(at("G4")), :dig(at("G6")), :move_stone(at("I3"), at("F5"))]
  "Bryn"      => [:plant(:willow, at("G9")), :prune(at("G9"))]
  "Dr. Osei"  => [:plant(:willow, at("E4"))]
  "Mabel"     => [:plant(:oak, at("I2"))]
  "Kenji"     => [:plant(:willow, at("H7")), :plant(:oak, at("I8"))]
  "Ms. Vale"  => [:plant(:oak, at("A7"))]
  "Sam"       => [:plant(:poplar, at("D1"))]
  "Rosa"      => [:plant(:apple, at("B1"))]
  else        => []
}
