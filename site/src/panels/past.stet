// The earlier view, where the gardening is done.
import ../rules/growth { jay_cache, under_log }
import ../rules/spot { Spot, all_spots, at }
import ../rules/tree { Tree }
import ../scene/diorama { Diorama }
import ../scene/land { Square }
import ../scene/markers { Cursor }
import ../scene/plants { LivingTree, Stone }
import ../scene/projection { ground_plane, standing_on }
import ../scene/rings { Rings }
import ../scene/sky { Sky }
import ../state/game
import ../state/hand
import ../state/ripple
import ../state/spotlight
import ../words/deeds { describe_plot }
import ../words/tools { Tool }

pub view Past() {
  <Sky id="past" year={0} now={game.now} caption="where you garden">
    <Diorama
      role="group"
      aria-label="The village in 1927"
      village={game.past}
      requests={ripple.requests}
      picked={spotlight.picked}
    >
      if hand.carried is some(spot) {
        <g transform={ground_plane}><Square spot={spot} class="lifted"/></g>
      }
      if hand.cursor is some(spot) { <Preview spot={spot}/> }
      if ripple.is_traveling and game.actions.last() is some(action) {
        <Rings center={action.spot()} year={ripple.year}/>
      }
      <Plots/>
    </Diorama>
    <p class="corner left" aria-hidden="true">"↙ downhill"</p>
    <p class="corner right" aria-hidden="true">"downwind ↘"</p>
  </Sky>
}

view Plots() {
  // The Tab key stops at just one plot, and the arrows go to the rest.
  var tab_stop = at("C3")

  // Not every browser says in a click whether a finger made it.
  var is_finger = false

  <g transform={ground_plane} on.pointerleave={if not event.touch { hand.point_at(none) }}>
    for spot in all_spots key spot.index() {
      <Square
        spot={spot}
        id="plot-{spot.name()}"
        class="plot"
        role="button"
        tabindex={if spot == @tab_stop { 0 } else { -1 }}
        aria-label="{spot.name()}, {describe_plot(game.past.plot(spot))}"
        on.pointerenter={if not event.touch { hand.point_at(spot) }}
        on.focus={
          @tab_stop = spot
          hand.point_at(spot)
        }
        on.blur={if hand.cursor == spot { hand.point_at(none) }}
        on.pointerdown={@is_finger = event.touch}
        on.click={if @is_finger { hand.tap(spot) } else { hand.click(spot, event.click_count) }}
        on.keydown={press(event, spot)}
      />
    }
  </g>
}

fn press(event: KeyEvent, spot: Spot) {
  match event.key {
    "Enter" | " " => if not event.repeat { hand.press(spot) }
    "ArrowLeft" => focus(spot.shifted(-1, 0))
    "ArrowRight" => focus(spot.shifted(1, 0))
    "ArrowUp" => focus(spot.shifted(0, -1))
    "ArrowDown" => focus(spot.shifted(0, 1))
    else => return
  }

  event.prevent_default()
}

fn focus(spot: Spot?) {
  if spot is some(next) { Window.focus("plot-{next.name()}") }
}

// Shows what the tool would put on a plot, and how far it might reach.
view Preview(spot: Spot) {
  plot = game.past.plot(spot)

  <g class="preview" aria-hidden="true">
    <g transform={ground_plane}>
      if plot.is_open_meadow() {
        for near in future_shade(hand.tool, spot) key near.index() {
          <Square spot={near} class="reach"/>
        }
        for far in future_drops(hand.tool, spot) key far.index() {
          <Square spot={far} class="drop"/>
        }
      }
    </g>
    <g transform={standing_on(spot)}>
      if hand.carried is not none {
        <g class="carried" transform="translate(0 -14)"><Stone/></g>
      } else if plot.is_open_meadow() and hand.tool.sows is some(species) {
        <g opacity="0.45"><LivingTree tree={Tree { species, age: 70 }}/></g>
      }
    </g>
    <Cursor
      spot={spot}
      note={if hand.awaits_second_tap { "tap again" } else { describe_plot(plot) }}
    />
  </g>
}

fn future_shade(tool: Tool, spot: Spot) -> List<Spot> {
  if tool is :acorn | :poplar | :willow { spot.neighbors() } else { [] }
}

// Where an acorn or a trunk would land.
fn future_drops(tool: Tool, spot: Spot) -> List<Spot> {
  match tool {
    :acorn if jay_cache(spot) is some(cache) => [cache]
    :poplar => under_log(spot)
    else => []
  }
}
