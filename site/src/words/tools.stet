// The tools, and what the gardener is told of each and of the trees that they plant.
import ../rules/growth { falling_age, seeding_age }
import ../rules/tree { Species }

pub table Tool | title: Str | sows: Species? {
  acorn        | "Acorn"    | :oak
  poplar       | "Poplar"   | :poplar
  willow       | "Willow"   | :willow
  apple        | "Apple"    | :apple
  prune        | "Prune"    | none
  fell         | "Fell"     | none
  dig          | "Dig"      | none
  fill         | "Fill"     | none
  stone        | "Stone"    | none
}

pub table advice(tool: Tool) -> Text {
  :acorn  => "An oak shades the eight plots round it, and rots beside water. Its own acorn sprouts downhill."
  :poplar => "A poplar shoots up and starves its neighbors of light. At {falling_age} it falls across two plots, downwind."
  :willow => "A willow must have water beside it. It shades the eight plots round it."
  :apple  => "An apple tree stays small, and dies in any shade. It blossoms if left alone, and fruits if pruned."
  :prune  => "A pruned tree stays low for life. It casts no shade, drops no acorns and never falls."
  :fell   => "Take out a tree or a sapling, and with it all that it would have become."
  :dig    => "Water fills any ditch that it can reach, sideways or downhill. A dead end becomes a pond."
  :fill   => "Turn a ditch back into grass."
  :stone  => "Lift a stone, then set it down. It dams a channel, and nothing sprouts under it."
}

pub fn habits(species: Species) -> Text {
  match species {
    :oak => "Slow, and needs dry ground. At {seeding_age}, a jay plants its acorn two plots downhill, if that’s bare grass."
    :poplar => "The fastest and tallest. At {falling_age} it falls downwind, and crushes any tree on the next two plots."
    :willow => "Needs damp ground. It outgrows a young oak, but the oak wins in the end."
    :apple => "Grows in any soil, but only in the sun. Wild, it’s all blossom. Pruned, it fruits."
  }
}
