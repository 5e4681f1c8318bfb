// What somebody asks for, where, and by when.
import ./action { Action }
import ./clock { Time }
import ./need { Need }
import ./spot { Area, Spot }
import ./village { Village }

pub data Wish { key asker: Text, plea: Text, need: Need, area: Area, asked: Time, due: Time }
  where asked < due

// A wish, with the actions that grant it once those before it have been answered.
pub data Answer { wish: Wish, actions: List<Action> }

pub fn Wish.is_met_in(self, village: Village) -> Bool {
  claim result == any spot: Spot { @area.has(spot) and @need.exists(village, spot) }

  @area.spots().any(spot => @need.is_at(village, spot))
}

pub fn Wish.found_in(self, village: Village) -> Spot? {
  claim if result is some(spot) {
    @area.has(spot) and @need.exists(village, spot)
  } else {
    every spot: Spot { not (@area.has(spot) and @need.exists(village, spot)) }
  }

  @area.spots().first_where(spot => @need.is_at(village, spot))
}
