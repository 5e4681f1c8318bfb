// Each village as the gardener first finds it.
import ./survey { survey }
import ./tree { Tree }
import ./village { Plot, Village }
import ./water { settle_water }

pub const village_count = 100

pub type VillageNumber = Int where 1 <= it <= village_count

pub fn read_village_number(text: Str) -> VillageNumber? {
  VillageNumber.of(try text.trim().parse_digits(10))
}

pub fn village_after(number: VillageNumber) -> VillageNumber {
  claim result == if number == 100 { 1 } else { number + 1 }

  number % village_count + 1
}

const first_map = """
  C . . . ~ w H a H
  . . . . ~ . . . .
  . b . . ~ ~ . = *
  . . . . . ~ . = .
  B . . . * ~ M = o
  p . . . . ~ . = .
  . . . * . ~ . . .
  S . . . . ~ . . .
  * . . . . ~ . * .
  """

table plot_for(symbol: Str) -> Plot {
  "~"  => Plot { ground: :bed }
  "="  => Plot { ground: :ditch }
  "*"  => Plot { cover: :stone }
  "C"  => Plot { ground: :built(:chapel) }
  "S"  => Plot { ground: :built(:school) }
  "B"  => Plot { ground: :built(:bakery) }
  "H"  => Plot { ground: :built(:cottage) }
  "M"  => Plot { ground: :built(:mill) }
  "b"  => Plot { ground: :built(:bench) }
  "a"  => Plot { cover: :tree(Tree { species: :apple, age: 15, is_pruned: true }) }
  "o"  => Plot { cover: :tree(Tree { species: :oak, age: 8 }) }
  "p"  => Plot { cover: :tree(Tree { species: :poplar, age: 70 }) }
  "w"  => Plot { cover: :tree(Tree { species: :willow, age: 10 }) }
  else => Plot {}
}

const lands: List<Village> =
  List.filled_by(village_count, i => if i == 0 { read_map() } else { survey(i + 1) })

pub fn untouched_village(number: VillageNumber) -> Village { lands[number - 1] }

fn read_map() -> Village {
  var village = Village { plots: first_map.words().list().map(plot_for) }
  settle_water(edit village)
  village
}

expect ["1", " 37 ", "100"].map(read_village_number) == [1, 37, 100]

expect read_village_number(
  each("", "0", "101", "-1", "2.5", "1e1", "3 7", "oak", "99999999999999999999")
) is none
