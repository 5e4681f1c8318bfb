// Which year the later view shows. After a deed, it runs through the century from the start.
import ../rules/action { Action, Refusal }
import ../rules/founding { VillageNumber }
import ../rules/growth { century }
import ../rules/ledger { Request }
import ../rules/replay { replay }
import ../rules/week { Deed }
import ./game

const milliseconds_per_year = 28.0

pub var year = century

// The requests as they stood before the deed that's on its way, which is the last of `deeds`.
data OldNews { requests: List<Request>, village: VillageNumber, deeds: List<Deed> }

var old_news: OldNews? = none

pub live is_traveling = travel.running

// The present doesn't hear of a deed until its ripple gets there, or the deeds change again. Old
// requests that outlived their deeds would blame whichever had taken their places.
live lag: OldNews? = match @old_news {
  some(news) if game.village_number == news.village and game.deeds == news.deeds => news
  else => none
}

pub live requests = @lag?.requests else game.requests

// The deeds that those requests have heard of.
pub live deeds: List<Deed> = if @lag is none {
  game.deeds
} else {
  game.deeds[..game.deeds.size - 1]
}

// A hidden tab's ripple can wait for ever, and a strike can bring the same deeds back. So once the
// present has caught up, it mustn't be able to fall behind again.
task forget_old_news {
  run while @old_news is not none and @lag is none

  @old_news = none
}

pub live village = if @year == century {
  game.history.present()
} else {
  replay(game.village_number, game.actions, years: @year).village
}

pub fn act(action: Action) -> Refusal? {
  news = OldNews {
    requests: game.requests,
    village: game.village_number,
    deeds: game.deeds + [Deed { action, at: game.now }],
  }

  refusal = game.act(action)
  if refusal is none { travel(news) }
  refusal
}

pub fn look_at(chosen: Int) {
  travel.stop()
  @old_news = none
  @year = chosen
}

// A new village is first seen in the present.
task arrive {
  restart on game.village_number

  look_at(century)
}

action travel(news: OldNews) {
  restart if running

  @old_news = news
  @year = if Window.matches_media("(prefers-reduced-motion: reduce)") { century } else { 0 }
  start = await Window.next_frame()
  while @year < century {
    now = await Window.next_frame()
    @year = ((now - start) / milliseconds_per_year).to_int_clamped(0, century)
  }

  @old_news = none
}
