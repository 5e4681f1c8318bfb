// After a deed, a ripple takes the later view through the century, and the present only hears of
// the deed when it gets there. A panel asks `is_traveling` for what moves with the ripple or waits
// for its end, and reads `requests` and `deeds` for what the present has heard.
import ../rules/action { Action, Refusal }
import ../rules/founding { VillageNumber }
import ../rules/growth { century }
import ../rules/ledger { Request }
import ../rules/replay { replay }
import ../rules/week { Deed }
import ./game

const milliseconds_per_year = 28.0

// The year that the later view shows, counted from the gardener's.
pub var year = century

pub live is_traveling = travel.running

// The requests as they stood before the deed that's on its way, which is the last of `deeds`.
data Snapshot { requests: List<Request>, village: VillageNumber, deeds: List<Deed> }

var snapshot: Snapshot? = none

// The snapshot, for as long as the present is behind. That's usually the whole ripple. But if
// another tab changes the deeds, or had changed the week unseen, the present catches up at once
// while the ripple travels on. Requests that outlived their deeds would blame the wrong ones.
live lag: Snapshot? = match @snapshot {
  some(taken)
    if @is_traveling and game.village_number == taken.village and game.deeds == taken.deeds => taken
  else => none
}

pub live requests = @lag?.requests else game.requests

// The deeds that those requests have heard of.
pub live deeds: List<Deed> = if @lag is none {
  game.deeds
} else {
  game.deeds[..game.deeds.size - 1]
}

// A hidden tab's ripple can wait for ever, and a strike can bring the same deeds back. So once the
// present has caught up, it mustn't be able to fall behind again.
task drop_snapshot {
  run while @snapshot is not none and @lag is none

  @snapshot = none
}

pub live village = if @year == century {
  game.history.present()
} else {
  replay(game.village_number, game.actions, years: @year).village
}

pub fn act(action: Action) -> Refusal? {
  before = Snapshot {
    requests: game.requests,
    village: game.village_number,
    deeds: game.deeds + [Deed { action, at: game.now }],
  }

  refusal = game.act(action)
  if refusal is none { travel(before) }
  refusal
}

pub fn look_at(chosen: Int) {
  travel.stop()
  @year = chosen
}

// A new village is first seen in the present.
task arrive {
  restart on game.village_number

  look_at(century)
}

action travel(before: Snapshot) {
  restart if running

  @snapshot = before
  @year = if Window.matches_media("(prefers-reduced-motion: reduce)") { century } else { 0 }
  start = await Window.next_frame()
  while @year < century {
    now = await Window.next_frame()
    @year = ((now - start) / milliseconds_per_year).to_int_clamped(0, century)
  }
}
