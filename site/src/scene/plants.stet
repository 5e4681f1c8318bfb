// Trees at every age, and what they leave behind. Each is drawn with its foot at the origin.
import ../rules/tree { Species, Tree }

const sapling_years = 5

pub view LivingTree(tree: Tree) {
  <g
    class="tree species-{tree.species.name}"
    class.ailing={tree.years_ailing >= 8}
    class.pruned={tree.is_pruned}
  >
    if tree.age < sapling_years {
      <Sapling species={tree.species} is_pruned={tree.is_pruned}/>
    } else {
      <g transform="scale({scale(tree).to_fixed(2)})">
        <ellipse rx="16" ry="7" class="shadow"/>
        match tree.species {
          :oak => if tree.is_pruned { <LowOak/> } else { <TallOak/> }
          :poplar => <Poplar is_pruned={tree.is_pruned}/>
          :willow => if tree.is_pruned { <PollardWillow/> } else { <WeepingWillow/> }
          :apple => <AppleTree has_fruit={tree.is_pruned}/>
        }
      </g>
    }
  </g>
}

fn scale(tree: Tree) -> F64 {
  limit = if tree.is_pruned { tree.species.pruned_height } else { tree.species.full_height }
  0.25 + 0.75 * F64(tree.height()) / F64(limit)
}

// One leaf, pointing up from its stalk. It's how saplings are told apart.
table leaf_outline(species: Species) -> Str {
  :oak    => "M0 0q-6-2-3-5-5-3-1-5 1-5 4-5t4 5q4 2-1 5 3 3-3 5"
  :poplar => "M0 0q-10-3 0-14 10 11 0 14"
  :willow => "M0 0q-5-9 0-19 5 10 0 19"
  :apple  => "M0 0a4.5 5.5 0 1 1 .1 0"
}

view Sapling(species: Species, is_pruned: Bool) {
  leaf = leaf_outline(species)

  <ellipse rx="10" ry="5" fill="#8d6b47"/>
  if is_pruned {
    <path class="wood" stroke-width="2.4" d="M0 0v-7l-6-3M0-7l6-3"/>
    <path class="leaf-dark" d={leaf} transform="translate(-5 -10) rotate(-65)"/>
    <path class="leaf-dark" d={leaf} transform="translate(5 -10) rotate(65)"/>
    <circle cy="-8" r="2.4" fill={if species == :apple { "#e0402f" } else { "#fbeccb" }}/>
  } else {
    <path class="wood" stroke-width="2" d="M0 0v-14"/>
    <path class="leaf-dark" d={leaf} transform="translate(0 -8) rotate(-60)"/>
    <path class="leaf-dark" d={leaf} transform="translate(0 -10) rotate(60)"/>
    <path class="leaf" d={leaf} transform="translate(0 -13)"/>
    if species == :apple { <circle cy="-13" r="3" fill="#f5a3c0"/> }
  }
}

view TallOak() {
  <path class="trunk" d="M-8 2q4-6 3.5-36h9Q4-4 8 2q-8 3-16 0"/>
  <g class="leaf-dark">
    <circle cx="-19" cy="-43" r="15"/><circle cx="19" cy="-43" r="15"/><circle cy="-45" r="18"/>
    <circle cx="14" cy="-61" r="16"/>
  </g>
  <g class="leaf">
    <circle cx="-18" cy="-53" r="14"/>
    <circle cx="-3" cy="-67" r="16"/>
    <circle cx="7" cy="-52" r="14"/>
  </g>
  <g class="leaf-light"><circle cx="-8" cy="-70" r="9"/><circle cx="-21" cy="-56" r="7"/></g>
}

view LowOak() {
  <g class="leaf-dark">
    <circle cx="-22" cy="-29" r="11"/>
    <circle cx="22" cy="-31" r="12"/>
    <circle cx="5" cy="-38" r="14"/>
  </g>
  <path class="wood" stroke-width="10" d="M0-2v-8"/>
  <path class="wood" stroke-width="4.5" d="M0-8q-18 0-22-16M0-11q17 0 21-14M0-10l-2-20"/>
  <g class="leaf">
    <circle cx="-23" cy="-32" r="9"/>
    <circle cx="-7" cy="-41" r="13"/>
    <circle cx="19" cy="-35" r="9"/>
  </g>
  <circle class="leaf-light" cx="-10" cy="-45" r="7"/>
}

view Poplar(is_pruned: Bool) {
  <path class="wood" stroke-width="5" d="M0 0v-16"/>
  <g transform={if is_pruned { "scale(1 .5)" } else { "scale(1)" }}>
    <path class="leaf-dark" d="M0-12C-22-14-13-70 0-100 13-70 22-14 0-12"/>
    <path class="leaf" d="M-2-13C-21-18-13-70 0-100 5-70 9-26-2-13"/>
    <path class="leaf-light" d="M-7-34q-5-18 4-46 2 28-4 46"/>
  </g>
}

view WeepingWillow() {
  <path class="leaf-dark" d="M-26-16C-32-70 32-70 26-16q-26-10-52 0"/>
  <path class="wood" stroke-width="7" d="M0-1q3-14-1-30"/>
  <path
    class="fronds"
    stroke-width="7"
    d="M0-57q-27 0-27 46M0-57q27 0 27 46M0-57q-17 4-16 42M0-57q17 4 16 40M0-57q-6 8-6 28M0-57q6 8 6 26"
  />
  <path class="rods" d="M-6-57q-20 6-21 40M-3-54q-13 10-13 34M4-55q12 8 13 28M-1-50q-4 8-5 17"/>
}

view PollardWillow() {
  <path class="fronds" stroke-width="5" d="M-11-30l-8-9M-6-33l-5-13M0-34v-15M6-33l5-13M11-30l8-9"/>
  <path
    fill="none"
    stroke="#d9902f"
    stroke-width="1.5"
    d="M0-18l-19-21M0-18l-11-28M0-18v-31M0-18l11-28M0-18l19-21"
  />
  <path class="trunk" d="M-6 1q2-9 0-15-4-9 6-9t6 9q-2 6 0 15-6 2-12 0"/>
}

const apple_places = [
  (-13, -26), (-5, -37), (7, -35), (14, -25), (1, -26), (-14, -34), (6, -19), (-7, -20),
]

view AppleTree(has_fruit: Bool) {
  <path class="wood" stroke-width="5" d="M0 0q-2-9 1-18"/>
  <ellipse class="leaf-dark" cy="-27" rx="21" ry="14"/>
  <ellipse class="leaf" cx="-3" cy="-32" rx="16" ry="12"/>
  for i, (x, y) in apple_places key i {
    <circle class={if has_fruit { "apple" } else { "blossom" }} cx={x} cy={y} r="2.8"/>
  }
}

pub view DeadTree(height: Int) {
  <g class="dead-tree" transform="scale({(0.5 + F64(height) / 280.0).to_fixed(2)})">
    <path stroke-width="9" d="M0-2v-26"/>
    <path stroke-width="3.5" d="M0-20l-14-12-2-12M0-26l11-12 7-2M11-38v-9M-1-28l-3-22"/>
    <ellipse cy="-19" rx="2.4" ry="3.6" fill="#3d332b" stroke="none"/>
  </g>
}

pub view FallenLog() {
  <g class="log">
    <path class="wood" stroke-width="10" d="M8 1l58 32"/>
    <path stroke="#a67c52" stroke-width="3" stroke-linecap="round" d="M9-1l56 31"/>
    <ellipse cx="67" cy="33.5" rx="4" ry="5" fill="#e3c592"/>
    <path class="trunk" d="M-7 1v-11l3 3 3-6 4 7v7q-5 3-10 0"/>
  </g>
}

pub view Stone(is_mossy: Bool = false) {
  <g class="stone">
    <ellipse cy="2" rx="17" ry="7" class="shadow"/>
    <path d="M-15 1l3-11 9-6 12 3 6 10-2 7-14 3z" fill="#8f918d"/>
    <path d="M-15 1l3-11 9-6 12 3-6 8z" fill="#bfc0b8"/>
    if is_mossy {
      <path class="moss" d="M-13-8q2-7 10-9l12 3q4 6-2 6-3 5-8 1-7 4-12-1" fill="#4d8f3a"/>
    }
  </g>
}
