// Village 1, which is written by hand: its land, its wishes and the old gardener's answers.
import ./clock { Day }
import ./spot { area, at }
import ./tree { Tree }
import ./village { Plot, Village }
import ./water { settle_water }
import ./wishes { Answer, Wish }

const first_map = """
  C . . . ~ w H a H
  . . . . ~ . . . .
  . b . . ~ ~ . = *
  . . . . . ~ . = .
  B . . . * ~ M = o
  p . . . . ~ . = .
  . . . * . ~ . . .
  S . . . . ~ . . .
  * . . . . ~ . * .
  """

table plot_for(symbol: Str) -> Plot {
  "~"  => Plot { ground: :bed }
  "="  => Plot { ground: :ditch }
  "*"  => Plot { cover: :stone }
  "C"  => Plot { ground: :built(:chapel) }
  "S"  => Plot { ground: :built(:school) }
  "B"  => Plot { ground: :built(:bakery) }
  "H"  => Plot { ground: :built(:cottage) }
  "M"  => Plot { ground: :built(:mill) }
  "b"  => Plot { ground: :built(:bench) }
  "a"  => Plot { cover: :tree(Tree { species: :apple, age: 15, is_pruned: true }) }
  "o"  => Plot { cover: :tree(Tree { species: :oak, age: 8 }) }
  "p"  => Plot { cover: :tree(Tree { species: :poplar, age: 70 }) }
  "w"  => Plot { cover: :tree(Tree { species: :willow, age: 10 }) }
  else => Plot {}
}

pub fn first_land() -> Village {
  var village = Village { plots: first_map.words().list().map(plot_for) }
  settle_water(edit village)
  village
}

// The places are close together on purpose, so that the easy answer to one wish is often the end of
// another. These answers grant each in turn, without ever undoing one.
pub const first_answers: List<Answer> = [
  Answer {
    wish: Wish {
      asker: "Edith",
      plea: "My bench bakes by noon, and I’m ninety-one. Could it have been in the shade all along?",
      need: :shade,
      area: area("B3", "B3"),
      asked: Day.monday.at(8),
      due: Day.monday.dusk(),
    },
    actions: [:plant(:oak, at("A4"))],
  },
  Answer {
    wish: Wish {
      asker: "Pip",
      plea: "There’s nothing to climb near the school. I need low branches. It’s an emergency.",
      need: :climbing_tree,
      area: area("B7", "C9"),
      asked: Day.monday.at(9),
      due: Day.monday.dusk(),
    },
    actions: [:plant(:oak, at("B9")), :prune(at("B9"))],
  },
  Answer {
    wish: Wish {
      asker: "Tom",
      plea: "Thirty years I’ve waded this brook with the post. One log is all I ask.",
      need: :log_bridge,
      area: area("F6", "F7"),
      asked: Day.monday.at(12),
      due: Day.monday.dusk(),
    },
    actions: [:plant(:poplar, at("E7"))],
  },
  Answer {
    wish: Wish {
      asker: "Amara",
      plea: "I’ve promised forty pies for Friday, and the bakery garden hasn’t one apple.",
      need: :apples,
      area: area("B5", "D6"),
      asked: Day.tuesday.at(8),
      due: Day.tuesday.at(16),
    },
    actions: [:plant(:apple, at("C5")), :prune(at("C5"))],
  },
  Answer {
    wish: Wish {
      asker: "Noor",
      plea: "My tadpoles have grown legs, and they’re getting out of the jar!",
      need: :pond,
      area: area("C8", "D9"),
      asked: Day.tuesday.at(10),
      due: Day.tuesday.dusk(),
    },
    actions: [:dig(at("E8")), :dig(at("D8"))],
  },
  Answer {
    wish: Wish {
      asker: "Mr. Finch",
      plea: "The cat sleeps on my sermons. A warm stone by the chapel might tempt her off.",
      need: :warm_stone,
      area: area("C1", "D2"),
      asked: Day.tuesday.at(13),
      due: Day.tuesday.dusk(),
    },
    actions: [:move_stone(at("D7"), at("C1"))],
  },
  Answer {
    wish: Wish {
      asker: "Lucien",
      plea: "I came to paint a willow weeping by the spring. My train is at three. Where is it?",
      need: :weeping_willow,
      area: area("D1", "D4"),
      asked: Day.wednesday.at(8),
      due: Day.wednesday.at(15),
    },
    actions: [:plant(:willow, at("D3"))],
  },
  Answer {
    wish: Wish {
      asker: "Greta",
      plea: "I’ve bought a watermill, and nobody mentioned that the water goes the other side.",
      need: :current,
      area: area("H5", "H5"),
      asked: Day.wednesday.at(9),
      due: Day.wednesday.dusk(),
    },
    actions: [:dig(at("G4")), :dig(at("G6")), :move_stone(at("I3"), at("F5"))],
  },
  Answer {
    wish: Wish {
      asker: "Bryn",
      plea: "Twelve baskets on order, and not a rod to weave them from.",
      need: :withies,
      area: area("G7", "H9"),
      asked: Day.wednesday.at(13),
      due: Day.wednesday.dusk(),
    },
    actions: [:plant(:willow, at("G9")), :prune(at("G9"))],
  },
  Answer {
    wish: Wish {
      asker: "Dr. Osei",
      plea: "My book says a rare moss grows here. It goes to the printer this afternoon.",
      need: :mossy_stone,
      area: area("D5", "E6"),
      asked: Day.thursday.at(8),
      due: Day.thursday.at(15),
    },
    actions: [:plant(:willow, at("E4"))],
  },
  Answer {
    wish: Wish {
      asker: "Mabel",
      plea: "We’ve got a rope and a plank for a swing. We only need the hundred-year-old oak.",
      need: :tall_oak,
      area: area("G2", "I2"),
      asked: Day.thursday.at(9),
      due: Day.thursday.dusk(),
    },
    actions: [:plant(:oak, at("I2"))],
  },
  Answer {
    wish: Wish {
      asker: "Kenji",
      plea: "An owl has been house-hunting all week. She won’t look at anything with leaves.",
      need: :dead_tree,
      area: area("H7", "I9"),
      asked: Day.thursday.at(12),
      due: Day.thursday.dusk(),
    },
    actions: [:plant(:willow, at("H7")), :plant(:oak, at("I8"))],
  },
  Answer {
    wish: Wish {
      asker: "Ms. Vale",
      plea: "The school choir sings at the wedding, and two altos have fainted already.",
      need: :shade,
      area: area("B7", "B7"),
      asked: Day.friday.at(8),
      due: Day.friday.at(16),
    },
    actions: [:plant(:oak, at("A7"))],
  },
  Answer {
    wish: Wish {
      asker: "Sam",
      plea: "I’m getting married today, and the chapel is over the water. These shoes are hired.",
      need: :log_bridge,
      area: area("E1", "E2"),
      asked: Day.friday.at(9),
      due: Day.friday.dusk(),
    },
    actions: [:plant(:poplar, at("D1"))],
  },
  Answer {
    wish: Wish {
      asker: "Rosa",
      plea: "Gran says she was married under apple blossom, right here. I’d love that to be true.",
      need: :blossom,
      area: area("B1", "C2"),
      asked: Day.friday.at(12),
      due: Day.friday.dusk(),
    },
    actions: [:plant(:apple, at("B1"))],
  },
]

pub const first_wishes: List<Wish> = first_answers.map(answer => answer.wish)

pub proof fn nobody_asks_twice() {
  claim first_answers.all_distinct(answer => answer.wish.asker)
}
