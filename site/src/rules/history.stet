// Every present that there has been, one for each deed, and what each meant for the wishes.
import ./clock { Time }
import ./founding { VillageNumber }
import ./puzzle { Puzzle }
import ./replay { present_after }
import ./village { Village }
import ./week { Deed, actions_of }
import ./wishes { Wish }

// The present as it was when only the first `count` deeds had been done.
pub fn present_with(number: VillageNumber, deeds: [Deed], count: Int) -> Village {
  present_after(number, actions_of(deeds[..count]))
}

pub type History {
  pub readonly puzzle: Puzzle,
  pub readonly deeds: List<Deed>,
  presents: List<Village>,
}
  // No present is ever edited. Each is just what its deeds give.
  claim @presents.size == @deeds.size + 1
  claim every count in 0..@presents.size {
    @presents[count] == present_with(@puzzle.village, @deeds, count)
  }
  claim every i in 1..@deeds.size { @deeds[i - 1].at < @deeds[i].at }

pub fn History.new(puzzle: Puzzle, deeds: [Deed]) -> History {
  require every i in 1..deeds.size { deeds[i - 1].at < deeds[i].at }
  claim result.puzzle == puzzle and result.deeds == deeds

  History {
    puzzle,
    deeds,
    presents: List.filled_by(deeds.size + 1, count => present_with(puzzle.village, deeds, count)),
  }
}

pub fn History.present(self) -> Village {
  claim result == present_with(@puzzle.village, @deeds, @deeds.size)

  @presents[@deeds.size]
}

// Whether the thing that was wished for existed after the first `count` deeds.
pub spec fn History.existed(self, wish: Wish, count: Int) -> Bool {
  wish.is_met_in(present_with(@puzzle.village, @deeds, count))
}

// Whether someone who watched between two times saw the present that `count` deeds gave. They did
// if it began before they left, and hadn't been replaced before they came. This says what "in time"
// means for the claims, so it mustn't share `done_before` with the code.
spec fn History.was_seen(self, count: Int, from: Time, until: Time) -> Bool {
  (count == 0 or @deeds[count - 1].at < until)
    and (count == @deeds.size or @deeds[count].at >= from)
}

pub spec fn History.existed_when_asked(self, wish: Wish) -> Bool {
  any count in 0..=@deeds.size {
    @was_seen(count, wish.asked, wish.asked) and @existed(wish, count)
  }
}

// Whether it existed at some moment between the asking and the deadline, within `limit` deeds.
pub spec fn History.came_in_time(self, wish: Wish, limit: Int) -> Bool {
  any count in 0..=@deeds.size {
    count <= limit and @was_seen(count, wish.asked, wish.due) and @existed(wish, count)
  }
}

fn History.done_before(self, time: Time) -> Int {
  claim 0 <= result <= @deeds.size
  claim every i, deed in @deeds { (i < result) == (deed.at < time) }

  @deeds.count(deed => deed.at < time)
}

// Returns how many deeds had been done when the wish was first granted.
fn History.first_granted(self, wish: Wish) -> Int? {
  for count in @done_before(wish.asked)..=@done_before(wish.due) {
    if wish.is_met_in(@presents[count]) { return count }
  }

  none
}

// A deed is named by its position in the list.
pub type Standing = unasked | waiting | missed | granted | erased(deed: Int)

pub fn History.standing(self, wish: Wish, now: Time) -> Standing {
  spec was_granted = now >= wish.asked and @came_in_time(wish, @deeds.size)
  spec exists_now = @existed(wish, @deeds.size)
  claim (result == :granted) == (was_granted and exists_now)
  claim (result is :erased(_)) == (was_granted and not exists_now)

  // The thing was there just before the deed that's blamed, and has never been there since.
  claim if result is :erased(deed) {
    0 <= deed < @deeds.size
      and @existed(wish, deed)
      and every later in deed + 1..=@deeds.size { not @existed(wish, later) }
  }

  // The board never blames a deed that the journal and the ledger call innocent.
  claim if result is :erased(deed) { @had_effect(deed, wish, :erased) }

  // People wait from the asking until the deadline, and then give up, unless they got their wish.
  claim (result == :unasked) == (now < wish.asked)
  claim (result == :waiting) == (wish.asked <= now < wish.due and not was_granted)
  claim (result == :missed) == (now >= wish.asked and now >= wish.due and not was_granted)

  if now < wish.asked { return :unasked }
  first = @first_granted(wish) else return if now < wish.due { :waiting } else { :missed }
  var last = first
  for count in first..=@deeds.size {
    if wish.is_met_in(@presents[count]) { last = count }
  }

  if last == @deeds.size { :granted } else { :erased(last) }
}

pub type Effect = granted | erased | restored

// What it means for a deed to have granted a wish, erased a favor or restored one.
pub spec fn History.had_effect(self, deed: Int, wish: Wish, effect: Effect) -> Bool {
  began = @deeds[deed].at
  was_waiting = wish.asked <= began < wish.due and not @came_in_time(wish, deed)
  was_a_favor = wish.asked <= began and @came_in_time(wish, deed)
  vanished = @existed(wish, deed) and not @existed(wish, deed + 1)
  appeared = not @existed(wish, deed) and @existed(wish, deed + 1)
  match effect {
    :granted => was_waiting and appeared
    :erased => was_a_favor and vanished
    :restored => was_a_favor and appeared
  }
}

// Returns what one deed did to one wish, if anything.
pub fn History.effect(self, deed: Int, wish: Wish) -> Effect? {
  require 0 <= deed < @deeds.size
  claim every effect: Effect { (result == effect) == @had_effect(deed, wish, effect) }

  first = try @first_granted(wish)
  if @deeds[deed].at < wish.asked or deed + 1 < first { return none }
  if deed + 1 == first {
    return if wish.is_met_in(@presents[deed]) { none } else { :granted }
  }

  match (wish.is_met_in(@presents[deed]), wish.is_met_in(@presents[deed + 1])) {
    (true, false) => :erased
    (false, true) => :restored
    else => none
  }
}

// Whether the thing was there already when it was asked for.
pub fn History.was_foreseen(self, wish: Wish) -> Bool {
  claim result == @existed_when_asked(wish)

  wish.is_met_in(@presents[@done_before(wish.asked)])
}
