import ./spot { at }

const acorn = Action.plant(:oak, at("C3"))
const ditch = Action.dig(at("E8"))

test "a deed takes an hour, and one that's refused takes no time" {
  var week = Week()
  expect week.act(acorn) is none
  expect week.act(acorn) == :occupied
  expect week.deeds == [Deed { action: acorn, at: Day.monday.at(8) }]
  expect week.now == Day.monday.at(9)
}

test "the day's last deed ends at dusk, and nothing is done after it" {
  var week = Week()
  week.wait_until(Day.monday.dusk() - 1)
  expect week.act(acorn) is none
  expect week.is_evening()
  expect week.act(ditch) == :too_dark
}

test "sleeping twice skips no day, and there's no day after Friday" {
  var week = Week()
  for day in Day.all {
    expect week.now == day.dawn()
    week.wait_until(1_000_000)
    week.sleep()
    week.sleep()
  }

  expect week.now == Day.friday.dusk()
}

test "living a day again keeps the days before it" {
  var week = Week()
  _ = week.act(acorn)
  week.wait_until(Day.monday.dusk())
  week.sleep()
  morning = copy week
  _ = week.act(ditch)
  week.relive_day()
  expect week == morning
}

test "a saved week can't have deeds from its own future" {
  var week = Week()
  _ = week.act(acorn)
  saved = json.encode(week)
  expect json.try_decode<Week>(saved) == week
  expect json.try_decode<Week>(saved.replace(`"now":540`, `"now":480`)) is none
}
