// All that a game consists of: which village it's in, what the gardener has done, and the time.
import json { Json }
import ./action { Action, Refusal }
import ./clock { Day, Time, day_of, hour }
import ./founding { VillageNumber }
import ./replay { are_all_allowed, can_follow, first_refused, past_after }

pub data Deed { action: Action, at: Time }
pub Deed is Json

// A deed takes an hour, or what's left of the day.
fn Deed.end(self) -> Int { min(@at + hour, day_of(@at).dusk()) }

pub fn actions_of(deeds: [Deed]) -> List<Action> {
  claim result.size == deeds.size and every i, deed in deeds { result[i] == deed.action }

  deeds.map(deed => deed.action)
}

// Only a week that could have been played is a Week. A save may have been written by hand, so it's
// tested against these claims as it's read. Saves from before there were other villages name none.
pub type Week {
  pub readonly village: VillageNumber = 1,
  pub readonly deeds: List<Deed>,
  pub readonly now: Time,
}
  claim every deed in @deeds { deed.at < deed.end() <= @now }
  claim every i in 1..@deeds.size { @deeds[i - 1].end() <= @deeds[i].at }
  claim are_all_allowed(@village, actions_of(@deeds))
  // A week never leaves its village.
  claim every method { @village == old @village }

pub Week is Json

pub fn Week.new(village: VillageNumber) -> Week {
  claim result.village == village and result.deeds.is_empty() and result.now == 8 * 60

  Week { village, deeds: [], now: Day.monday.dawn() }
}

pub fn Week.day(self) -> Day { day_of(@now) }

pub fn Week.is_evening(self) -> Bool { @now == @day().dusk() }

// Adds a deed, which takes an hour or what's left of the day. If it can't be done, returns why.
pub fn Week.act(edit self, aimed_in: VillageNumber, action: Action) -> Refusal? {
  spec is_light = old @now < (old self).day().dusk()
  claim (result is none)
    == (aimed_in == @village and is_light and can_follow(@village, actions_of(old @deeds), action))
  claim if result is none { @deeds == old @deeds + [Deed { action, at: old @now }] }
  claim if result is none { @now == min(old @now + 60, (old self).day().dusk()) }
  claim if result is not none { identical(self, old self) }

  if aimed_in != @village { return :other_village }
  if @is_evening() { return :too_dark }
  if action.refusal(past_after(@village, actions_of(@deeds))) is some(refusal) { return refusal }
  deed = Deed { action, at: @now }
  @wait_until(@now + hour)
  @deeds.push(deed)
  none
}

// The clock stops at dusk, so that no evening goes by unread.
pub fn Week.wait_until(edit self, time: Int) {
  claim @deeds == old @deeds and @now >= old @now
  claim @now == time.clamp(old @now, (old self).day().dusk())

  if time > @now { @now = min(time, @day().dusk()) }
}

// Goes from an evening to the next morning, if there is one.
pub fn Week.sleep(edit self) {
  claim @deeds == old @deeds and @now >= old @now
  claim if (old self).is_evening() and (old self).day() != :friday {
    @now == old @now + 12 * hour
  } else {
    @now == old @now
  }

  if @is_evening() and @day().next() is some(tomorrow) { @now = tomorrow.dawn() }
}

// Goes back to this morning, and forgets the deeds done since.
pub fn Week.relive_day(edit self) {
  claim @now == (old self).day().dawn()
  claim @deeds.is_prefix_of(old @deeds)
  claim every i, deed in old @deeds {
    if deed.at < @now { @deeds.get(i) == deed }
  }

  morning = @day().dawn()
  @deeds.truncate(@deeds.find_where(deed => deed.at >= morning) else @deeds.size)
  @now = morning
}

// Why a deed can't be struck from the journal.
pub type Hindrance = other_village | not_in_journal | earlier_day | too_dark | needed_by(Deed)

// Whether a deed at this time was done today, and today isn't over.
pub fn Week.is_still_open(self, time: Time) -> Bool {
  claim result == (time / (24 * 60) == @now / (24 * 60) and @now % (24 * 60) < 20 * 60)

  day_of(time) == @day() and not @is_evening()
}

fn without(deeds: [Deed], deed: Deed) -> List<Deed> {
  claim if deeds.find(deed) is some(place) {
    result == deeds[..place] + deeds[place + 1..]
  } else {
    result == deeds
  }

  place = deeds.find(deed) else return deeds
  deeds[..place] + deeds[place + 1..]
}

spec fn Week.can_strike(self, chosen_in: VillageNumber, deed: Deed) -> Bool {
  chosen_in == @village
    and @deeds.has(deed)
    and @is_still_open(deed.at)
    and are_all_allowed(@village, actions_of(without(@deeds, deed)))
}

// Returns why a deed can't be struck, or none if it can.
pub fn Week.hindrance(self, chosen_in: VillageNumber, deed: Deed) -> Hindrance? {
  claim (result is none) == @can_strike(chosen_in, deed)

  if chosen_in != @village { return :other_village }
  if not @deeds.has(deed) { return :not_in_journal }
  if not @is_still_open(deed.at) {
    return if @is_evening() { :too_dark } else { :earlier_day }
  }

  others = without(@deeds, deed)
  :needed_by(others[try first_refused(@village, actions_of(others))])
}

// Takes a deed out, as if the gardener had rested through its hour. If it can't, returns why.
pub fn Week.strike(edit self, chosen_in: VillageNumber, deed: Deed) -> Hindrance? {
  claim (result is none) == (old self).can_strike(chosen_in, deed)
  claim if result is none {
    any place, done in old @deeds {
      done == deed and @deeds == (old @deeds)[..place] + (old @deeds)[place + 1..]
    }
  }

  claim if result is not none { identical(self, old self) }
  claim @now == old @now

  // A player loses no deed but the one, and nothing from a day whose ledger has been read.
  claim @deeds.size >= old @deeds.size - 1
  claim every i, done in old @deeds {
    if done.at < @day().dawn() or @is_evening() { @deeds.get(i) == done }
  }

  if @hindrance(chosen_in, deed) is some(hindrance) { return hindrance }
  @deeds = without(@deeds, deed)
  none
}

// A save doesn't record strikes. But every other way to lose a deed also turns the clock back, or
// leaves the village.
pub fn Week.has_struck_since(self, earlier: Week) -> Bool {
  @village == earlier.village and @now >= earlier.now and not @deeds.starts_with(earlier.deeds)
}
