import ./founding { untouched_village }
import ./spot { all_spots, at }

const acorn = Action.plant(:oak, at("C3"))
const ditch = Action.dig(at("E8"))

test "a deed takes an hour, and one that's refused takes no time" {
  var week = Week(1)
  expect week.act(1, acorn) is none
  expect week.act(1, acorn) == :occupied
  expect week.deeds == [Deed { action: acorn, at: Day.monday.at(8) }]
  expect week.now == Day.monday.at(9)
}

test "the day's last deed ends at dusk, and nothing is done after it" {
  var week = Week(1)
  week.wait_until(Day.monday.dusk() - 1)
  expect week.act(1, acorn) is none
  expect week.is_evening()
  expect week.act(1, ditch) == :too_dark
}

test "sleeping twice skips no day, and there's no day after Friday" {
  var week = Week(1)
  for day in Day.all {
    expect week.now == day.dawn()
    week.wait_until(1_000_000)
    week.sleep()
    week.sleep()
  }

  expect week.now == Day.friday.dusk()
}

test "living a day again keeps the days before it" {
  var week = Week(1)
  _ = week.act(1, acorn)
  week.wait_until(Day.monday.dusk())
  week.sleep()
  morning = copy week
  _ = week.act(1, ditch)
  week.relive_day()
  expect week == morning
}

test "a saved week can't have deeds from its own future" {
  var week = Week(1)
  _ = week.act(1, acorn)
  saved = json.encode(week)
  expect json.try_decode<Week>(saved) == week
  expect json.try_decode<Week>(saved.replace(`"now":540`, `"now":480`)) is none
}

// Whether a save is read, if it has deeds begun at these minutes.
fn loads(deeds: [(Int, Action)], now: Int) -> Bool {
  listed = json.encode(deeds.map(((minute, action)) => Deed { action, at: minute }))
  json.try_decode<Week>(`{"deeds":` + listed + `,"now":` + "{now}}") is not none
}

test "a saved week can't have a deed that would have been refused" {
  axe = Action.fell(at("C3"))
  expect loads([(480, acorn), (540, axe), (600, acorn)], 660)
  expect not loads([(480, :plant(:oak, at("A1")))], 660)
  expect not loads([(480, acorn), (540, :fell(at("D4")))], 660)
  expect not loads([(480, axe), (540, acorn)], 660)
  expect not loads([(480, acorn), (540, acorn)], 660)
}

test "a saved week gives each deed its hour, or what was left of the day" {
  expect loads([(480, acorn), (540, ditch)], 600)
  expect not loads([(480, acorn), (each(480, 481, 539), ditch)], 600)
  expect not loads([(540, acorn), (480, ditch)], 600)
  expect not loads([(480, acorn), (540, ditch)], 599)
  expect loads([(1199, acorn)], 1200)
  expect not loads([(1200, acorn)], 1920)
}

type Step = act(Action) | wait(minutes: u8) | rest | sleep | relive_day | strike(back: u8)

test "any week that's played can be saved and read again" (
  village: VillageNumber,
  steps: List<Step>,
) {
  var week = Week(village)
  for step in steps {
    match step {
      :act(action) => _ = week.act(week.village, action)
      :wait(minutes) => week.wait_until(week.now + minutes)
      :rest => week.wait_until(week.day().dusk())
      :sleep => week.sleep()
      :relive_day => week.relive_day()
      :strike(back) => if week.deeds.reversed().get(back % 4) is some(deed) {
        _ = week.strike(village, copy deed)
      }
    }

    expect json.try_decode<Week>(json.encode(week)) == week
  }
}

test "a save names a village from 1 to 100, or none" {
  for (village, is_read) in [
    ("1", true),
    ("100", true),
    ("0", false),
    ("101", false),
    ("2.5", false),
    (`"oak"`, false),
  ] {
    save = `{"deeds":[],"now":480,"village":` + "{village}}"
    expect (json.try_decode<Week>(save) is not none) == is_read
  }
}

test "a save is checked against its own village's land" {
  village: VillageNumber = each(1..=100)
  for spot in all_spots {
    deeds = json.encode([Deed { action: :dig(spot), at: 480 }])
    save = `{"now":540,"deeds":` + deeds + `,"village":` + "{village}}"
    expect (json.try_decode<Week>(save) is not none)
      == untouched_village(village).plot(spot).is_open_meadow()
  }
}
