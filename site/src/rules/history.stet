// Every present that there has been, one for each deed, and what each meant for the wishes.
import ./clock { Time }
import ./replay { present_after }
import ./village { Village }
import ./week { Deed, actions_of }
import ./wishes { Wish }

// The present as it was when only the first `count` deeds had been done.
fn present_with(deeds: [Deed], count: Int) -> Village { present_after(actions_of(deeds[..count])) }

pub type History { pub readonly deeds: List<Deed>, presents: List<Village> }
  // No present is ever edited. Each is just what its deeds give.
  claim @presents.size == @deeds.size + 1
  claim every count in 0..@presents.size { @presents[count] == present_with(@deeds, count) }

pub fn History.new(deeds: [Deed]) -> History {
  claim result.deeds == deeds

  History { deeds, presents: List.filled_by(deeds.size + 1, count => present_with(deeds, count)) }
}

pub fn History.present(self) -> Village {
  claim result == present_with(@deeds, @deeds.size)

  @presents[@deeds.size]
}

// Whether the thing that was wished for existed after the first `count` deeds.
spec fn History.existed(self, wish: Wish, count: Int) -> Bool {
  wish.is_met_in(present_with(@deeds, count))
}

fn History.done_before(self, time: Time) -> Int { @deeds.count(deed => deed.at < time) }

// Whether it existed at some moment between the asking and the deadline, within `limit` deeds.
spec fn History.came_in_time(self, wish: Wish, limit: Int) -> Bool {
  any count in @done_before(wish.asked)..=@done_before(wish.due) {
    count <= limit and @existed(wish, count)
  }
}

// Returns how many deeds had been done when the wish was first granted.
fn History.first_granted(self, wish: Wish) -> Int? {
  for count in @done_before(wish.asked)..=@done_before(wish.due) {
    if wish.is_met_in(@presents[count]) { return count }
  }

  none
}

// A deed is named by its position in the list.
pub type Standing = unasked | waiting | missed | granted | erased(deed: Int)

pub fn History.standing(self, wish: Wish, now: Time) -> Standing {
  spec was_granted = now >= wish.asked and @came_in_time(wish, @deeds.size)
  spec exists_now = @existed(wish, @deeds.size)
  claim (result == :granted) == (was_granted and exists_now)
  claim (result is :erased(_)) == (was_granted and not exists_now)

  // The thing was there just before the deed that's blamed, and has never been there since.
  claim if result is :erased(deed) {
    0 <= deed < @deeds.size
      and @existed(wish, deed)
      and every later in deed + 1..=@deeds.size { not @existed(wish, later) }
  }

  // Nobody gives up early, or after getting what they asked for.
  claim if result == :missed { now >= wish.due and not was_granted }

  if now < wish.asked { return :unasked }
  first = @first_granted(wish) else return if now < wish.due { :waiting } else { :missed }
  var last = first
  for count in first..=@deeds.size {
    if wish.is_met_in(@presents[count]) { last = count }
  }

  if last == @deeds.size { :granted } else { :erased(last) }
}

pub type Effect = granted | erased | restored

// Returns what one deed did to one wish, if anything.
pub fn History.effect(self, deed: Int, wish: Wish) -> Effect? {
  require 0 <= deed < @deeds.size
  spec was_a_favor = @came_in_time(wish, deed) and @deeds[deed].at >= wish.asked
  spec vanished = @existed(wish, deed) and not @existed(wish, deed + 1)
  spec appeared = not @existed(wish, deed) and @existed(wish, deed + 1)
  claim (result == :erased) == (was_a_favor and vanished)
  claim (result == :restored) == (was_a_favor and appeared)
  claim if result == :granted { appeared and @came_in_time(wish, deed + 1) }

  first = try @first_granted(wish)
  if @deeds[deed].at < wish.asked or deed + 1 < first { return none }
  if deed + 1 == first {
    return if wish.is_met_in(@presents[deed]) { none } else { :granted }
  }

  match (wish.is_met_in(@presents[deed]), wish.is_met_in(@presents[deed + 1])) {
    (true, false) => :erased
    (false, true) => :restored
    else => none
  }
}

// Whether the thing was there already when it was asked for.
pub fn History.was_foreseen(self, wish: Wish) -> Bool {
  wish.is_met_in(@presents[@done_before(wish.asked)])
}
