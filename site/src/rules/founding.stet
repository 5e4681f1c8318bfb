// The village as the gardener first finds it.
import ./tree { Tree }
import ./village { Plot, Village }
import ./water { settle_water }

const map = """
  C . . . ~ w H a H
  . . . . ~ . . . .
  . b . . ~ ~ . = *
  . . . . . ~ . = .
  B . . . * ~ M = o
  p . . . . ~ . = .
  . . . * . ~ . . .
  S . . . . ~ . . .
  * . . . . ~ . * .
  """

table plot_for(symbol: Str) -> Plot {
  "~"  => Plot { ground: :bed }
  "="  => Plot { ground: :ditch }
  "*"  => Plot { cover: :stone }
  "C"  => Plot { ground: :built(:chapel) }
  "S"  => Plot { ground: :built(:school) }
  "B"  => Plot { ground: :built(:bakery) }
  "H"  => Plot { ground: :built(:cottage) }
  "M"  => Plot { ground: :built(:mill) }
  "b"  => Plot { ground: :built(:bench) }
  "a"  => Plot { cover: :tree(Tree { species: :apple, age: 15, is_pruned: true }) }
  "o"  => Plot { cover: :tree(Tree { species: :oak, age: 8 }) }
  "p"  => Plot { cover: :tree(Tree { species: :poplar, age: 70 }) }
  "w"  => Plot { cover: :tree(Tree { species: :willow, age: 10 }) }
  else => Plot {}
}

const village_on_map: Village = read_map()

pub fn untouched_village() -> Village { village_on_map }

fn read_map() -> Village {
  var village = Village { plots: map.words().list().map(plot_for) }
  settle_water(edit village)
  village
}
