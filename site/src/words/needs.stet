import ../rules/clock { calendar_year }
import ../rules/growth { falling_age, years_standing_dead }
import ../rules/need { Need }
import ../rules/wishes { Wish }

pub fn describe_wish(wish: Wish) -> Text { "{wish.asker}: {wish.need.title} at {wish.area.name()}" }

pub table hint(need: Need) -> Text {
  :shade          => "In 1927, plant an acorn on a plot next to the marked one."
  :climbing_tree  => "Plant an acorn on a marked plot, then prune the sapling."
  :tall_oak       => "Plant an acorn with no water on any side or corner. You may have to dry a ditch."
  :apples         => "Plant an apple pip where no shade will ever reach it, then prune it."
  :blossom        => "Plant an apple pip where no shade will ever reach it, and don’t prune it."
  :weeping_willow => "Plant a willow beside water, away from oaks and poplars."
  :withies        => "Plant a willow beside water, then prune it."
  :dead_tree      => "A dead tree stands for {years_standing_dead} years, so it has to die late. An oak takes 66 to kill a willow."
  :log_bridge     => "Plant a poplar on the bank just upwind of a marked plot. It will fall across in {calendar_year(falling_age)}, so the far bank must have no building and no water."
  :pond           => "Dig a ditch sideways from the brook, as far as a marked plot."
  :current        => "Join the dry ditch to the brook above and below the mill, then dam the old way between."
  :warm_stone     => "Move a stone onto a marked plot that no tree will shade."
  :mossy_stone    => "Moss grows on a stone that lies on the grass, in a tree’s shade."
}
