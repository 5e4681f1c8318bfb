// The kinds of tree, and how tall they grow. Heights are in decimeters, and ages in years.
import json { Json }

pub type Soil = dry | damp | either

pub table Species | growth: Int | full_height: Int | pruned_height: Int | soil: Soil {
  oak             | 3           | 200              | 90                 | :dry
  poplar          | 7           | 240              | 100                | :either
  willow          | 4           | 140              | 60                 | :damp
  apple           | 3           | 80               | 60                 | :either
}

pub Species is Json

// No pruned tree gets this tall, and nor does any apple tree.
const shading_height = 120

pub data Tree { species: Species, age: Int = 0, is_pruned: Bool = false, years_ailing: Int = 0 }

pub fn Tree.height(self) -> Int {
  limit = if @is_pruned { @species.pruned_height } else { @species.full_height }
  min(@age * @species.growth, limit)
}

pub fn Tree.casts_shade(self) -> Bool {
  claim if @is_pruned or @species == :apple { not result }
  claim if not @is_pruned {
    result == match @species {
      :oak => @age >= 40
      :poplar => @age >= 18
      :willow => @age >= 30
      :apple => false
    }
  }

  @height() >= shading_height
}

expect not Tree { species: :oak, age: 39 }.casts_shade()
expect Tree { species: :oak, age: 40 }.casts_shade()
