// Shows in a picture who wants something, and where.
import ../rules/history { Standing }
import ../rules/ledger { Request }
import ../rules/spot { Spot }
import ../rules/village { Village }
import ../rules/wishes { Wish }
import ./land { Square }
import ./people { perch }
import ./projection { ground_plane, standing_on }

pub table mood(standing: Standing) -> Literal {
  :granted             => "granted"
  :erased(_)           => "erased"
  :missed              => "missed"
  :waiting or :unasked => "waiting"
}

// People stand by the thing that they asked for, or else where they wish it were.
pub fn whereabouts(wish: Wish, village: Village) -> Spot {
  wish.found_in(village) else wish.area.to
}

// Outlines the places of the requests that still need work.
pub view Zones(requests: [Request]) {
  <g transform={ground_plane}>
    for request in requests key request.wish.asker {
      if not request.is_open() { continue }
      (from, to) = (request.wish.area.from, request.wish.area.to)
      <rect
        class="zone is-{mood(request.standing)}"
        x={F64(from.column) - 0.5}
        y={F64(from.row) - 0.5}
        width={to.column - from.column + 1}
        height={to.row - from.row + 1}
        rx="0.12"
      />
    }
  </g>
}

// Picks out one wish's plots. They're named where their owner isn't there to be seen.
pub view Spotlight(wish: Wish, is_named: Bool) {
  <g class="spotlight">
    <g transform={ground_plane}>
      for spot in wish.area.spots() key spot.index() { <Square spot={spot} class="picked"/> }
    </g>
    if is_named {
      <g transform={standing_on(wish.area.to)}><Bubble words={wish.asker}/></g>
    }
  </g>
}

// A name over each person who's waiting, and a heart over each who's content.
pub view Tags(requests: [Request], village: Village) {
  for request in requests key request.wish.asker {
    <g
      class="tag is-{mood(request.standing)}"
      transform={standing_on(whereabouts(request.wish, village))}
    >
      match request.standing {
        :waiting => <Bubble words="{request.wish.asker}!"/>
        :erased(_) => <Bubble words="{request.wish.asker}?"/>
        :granted => <Heart over={perch(request.wish.need)}/>
        :unasked | :missed => {}
      }
    </g>
  }
}

view Heart(over: (Int, Int)) {
  <g transform="translate({over.0} {over.1 - 27})">
    <path class="heart" d="M0 0C-11-7-4-14 0-9 4-14 11-7 0 0"/>
  </g>
}

view Bubble(words: Str) {
  width = 14 + 8 * words.char_count()

  <g class="bubble" transform="translate(19 -20)">
    <path d="M-5-7l5 7 5-7z"/>
    <rect x={-width / 2} y="-27" width={width} height="21" rx="10"/>
    <text y="-12">{words}</text>
  </g>
}

// Picks out the plot that the gardener is looking at.
pub view Cursor(spot: Spot, note: Str) {
  <g transform={ground_plane}><Square spot={spot} class="cursor"/></g>
  <Label spot={spot} words="{spot.name()} · {note}"/>
}

pub view Label(spot: Spot, words: Str) {
  // Words near the left or right corner lean toward the middle, so that they aren't cut off.
  lean = (spot.row - spot.column) / 7 * max(30, 6 * words.char_count() - 62)

  <text class="label" aria-hidden="true" transform={standing_on(spot)} x={lean} y="33">
    {words}
  </text>
}
