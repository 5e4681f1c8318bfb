import ./clock { day_of }
import ./puzzle { answers_in }
import ./village { Landmark }

fn wishes_in(number: VillageNumber) -> List<Wish> { answers_in(number).map(answer => answer.wish) }

fn is_near(spot: Spot, area: Area) -> Bool {
  area.spots().any(plot => plot == spot or plot.neighbors().has(spot))
}

test "every village has a fair week of wishes" {
  number: VillageNumber = each(1..=100)
  week = wishes_in(number)
  expect week.size == 15 and Set.of(week.map(wish => wish.asker)).size == 15
  expect Day.all.all(day => week.count(wish => day_of(wish.asked) == day) == 3)
  expect week == week.sorted_by(wish => wish.asked)
  expect Set.of(week.map(wish => wish.need)).size >= 10

  untouched = present_after(number, [])
  var entangled = 0
  for i, wish in week {
    plots = wish.area.spots()
    expect 1 <= plots.size <= 6 and not wish.is_met_in(untouched)
    expect wish.due - wish.asked >= 7 * 60 and day_of(wish.due) == day_of(wish.asked)
    if week[..i].any(earlier => plots.any(plot => is_near(plot, earlier.area))) { entangled += 1 }
  }

  expect entangled >= 8
}

test "no two villages ask for the same things in the same order, or on the same plots" {
  set_time_limit(120s)
  weeks = List.filled_by(100, i => wishes_in(i + 1))
  expect Set.of(weeks.map(week => week.map(wish => wish.need))).size == 100
  expect Set.of(weeks.map(week => week.map(wish => wish.area.name()).sorted())).size == 100
  expect Villager.all.all(
    villager => weeks.any(week => week.any(wish => wish.asker == villager.title))
  )
}

test "a plea names a building or the brook only if that's by its plots" {
  number: VillageNumber = each(2..=100)
  land = untouched_village(number)
  places =
    Landmark.all.map(landmark => (landmark.name, Ground.built(landmark))) + [("brook", Ground.bed)]
  for wish in wishes_in(number) {
    for (word, ground) in places {
      if not wish.plea.contains(word) { continue }
      expect all_spots.any(spot => land.plot(spot).ground == ground and is_near(spot, wish.area))
    }
  }
}

test "no plea that can be made at any hour speaks of a time, or of the spring" {
  word = each("day", "morning", "noon", "evening", "night", "morrow", "clock", "week", "spring")
  expect not Villager.all.any(villager => villager.plea.lower_ascii().contains(word))
}

// Whether these actions are what the hint for the wish says to do.
fn follows_hint(wish: Wish, actions: [Action], land: Village) -> Bool {
  marked = wish.area.spots()
  match (wish.need, actions) {
    (:shade, [:plant(:oak, spot)]) => marked is [plot] and plot.neighbors().has(spot)
    (:tall_oak, [:plant(:oak, spot)])
      | (:blossom, [:plant(:apple, spot)])
      | (:weeping_willow, [:plant(:willow, spot)])
      | (:climbing_tree, [:plant(:oak, spot), :prune(_)])
      | (:apples, [:plant(:apple, spot), :prune(_)])
      | (:withies, [:plant(:willow, spot), :prune(_)])
      | (:dead_tree, [:plant(:willow, spot), :plant(:oak, _)])
      | (:warm_stone | :mossy_stone, [:move_stone(_, spot)]) => marked.has(spot)
    (:mossy_stone, [:plant(_, spot)]) => is_near(spot, wish.area)
    (:log_bridge, [:plant(:poplar, bank)]) => marked.all(plot => land.plot(plot).ground == :bed)
      and marked.any(plot => bank.shifted(1, 0) == plot)
    (:pond, [.., :dig(end)]) =>
      marked.has(end) and actions.all(action => action is :dig(spot) and spot.row == end.row)
    (:current, [:dig(above), :dig(below), :move_stone(_, dam)]) => marked is [race]
      and land.plot(race).ground == :ditch
      and land.plot(dam).ground == :bed
      and [race, dam].all(spot => above.row < spot.row < below.row)
    else => false
  }
}

test "every wish is won by doing what its hint says" {
  number: VillageNumber = each(2..=100)
  for answer in devise(number) {
    expect follows_hint(answer.wish, answer.actions, untouched_village(number))
  }
}
