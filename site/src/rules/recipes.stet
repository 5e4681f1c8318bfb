// The plain ways to make each kind of thing, which are the ones that the hints give. They're only
// likely to work, so whoever uses one has to grow the century and look.
import ./action { Action }
import ./need { Need }
import ./spot { Spot }
import ./tree { Species }
import ./village { Village }

pub data Garden { past: Village, present: Village, spare_stone: Spot? }

// Each recipe has at most three actions, and they're all allowed in the past.
pub fn Garden.recipes(self, need: Need, spot: Spot) -> List<List<Action>> {
  match need {
    :shade => if @can_sit_on(spot) { @sow_beside(:oak, spot) } else { [] }
    :climbing_tree => both(@sow(:oak, spot), [[:prune(spot)]])
    :tall_oak => @sow(:oak, spot)
    :apples => both(@sow(:apple, spot), [[:prune(spot)]])
    :blossom => @sow(:apple, spot)
    :weeping_willow => @sow(:willow, spot)
    :withies => both(@sow(:willow, spot), [[:prune(spot)]])
    :dead_tree => both(@sow(:willow, spot), @sow_beside(:oak, spot))
    :log_bridge => @bridge(spot)
    :pond => [-1, 1].filter_map(toward => @pond(spot, toward))
    :current => [-1, 1].filter_map(toward => @mill_race(spot, toward))
    :warm_stone => if @is_sunny(spot) { @set_stone(spot) } else { [] }
    :mossy_stone => @moss(spot)
  }
}

fn both(firsts: [List<Action>], seconds: [List<Action>]) -> List<List<Action>> {
  firsts.flat_map(first => seconds.map(second => first + second))
}

fn Garden.is_sunny(self, spot: Spot) -> Bool { @present.shaded_from(spot) is none }

fn Garden.is_brook(self, spot: Spot) -> Bool {
  @past.plot(spot).ground == :bed and @past.plot(spot).water == :running
}

fn Garden.can_sit_on(self, spot: Spot) -> Bool {
  @present.plot(spot).is_open_meadow() or @present.plot(spot).ground == :built(:bench)
}

fn Garden.sow(self, species: Species, spot: Spot) -> List<List<Action>> {
  can_grow = @past.plot(spot).is_open_meadow()
    and (species.soil == :either or (species.soil == :damp) == @past.is_damp(spot))
    and @is_sunny(spot)
  if can_grow { [[:plant(species, spot)]] } else { [] }
}

fn Garden.sow_beside(self, species: Species, spot: Spot) -> List<List<Action>> {
  spot.neighbors().flat_map(near => @sow(species, near))
}

fn Garden.set_stone(self, spot: Spot) -> List<List<Action>> {
  stone = @spare_stone else return []
  if @past.plot(spot).is_open_meadow() { [[:move_stone(stone, spot)]] } else { [] }
}

fn Garden.moss(self, spot: Spot) -> List<List<Action>> {
  if not @is_sunny(spot) { return @set_stone(spot) }
  if @past.plot(spot).cover != :stone { return [] }
  @sow_beside(:oak, spot) + @sow_beside(:willow, spot)
}

fn Garden.bridge(self, spot: Spot) -> List<List<Action>> {
  bank = spot.shifted(-1, 0) else return []
  if @is_brook(spot) { @sow(:poplar, bank) } else { [] }
}

// Digs sideways from a brook that's at most three plots away, in the direction `toward`.
fn Garden.pond(self, spot: Spot, toward: Int) -> List<Action>? {
  var digs = List<Action>()
  for step in 0..3 {
    here = try spot.shifted(step * toward, 0)
    if not @past.plot(here).is_open_meadow() { return none }
    digs.insert(0, :dig(here))
    if @is_brook(try here.shifted(toward, 0)) { return digs }
  }

  none
}

fn Garden.mill_race(self, race: Spot, toward: Int) -> List<Action>? {
  if @past.plot(try race.shifted(-1, 0)).ground != :built(:mill) { return none }
  if @past.plot(race).water != :dry { return none }
  (inlet, outlet) = (try race.shifted(toward, -1), try race.shifted(toward, 1))
  dam = try race.shifted(2 * toward, 0)
  if not @is_brook(dam) or [inlet, outlet].any(spot => not @past.plot(spot).is_open_meadow()) {
    return none
  }

  [:dig(inlet), :dig(outlet), :move_stone(try @spare_stone, dam)]
}
