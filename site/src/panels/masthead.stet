import icons { Icon }
import ../rules/ledger { favors_standing }
import ../state/dialogs
import ../state/game
import ../state/morning
import ../state/ripple
import ./evening { Evening }

pub view Masthead() {
  <header>
    <h1>"Gardener of Two Centuries"</h1>
    <p id="score">
      <span aria-hidden="true">"♥ "</span>
      "{favors_standing(ripple.requests)} of {game.puzzle.wishes.size} wishes"
    </p>
    <div class="row">
      <button
        id="village"
        class="ghost"
        aria-haspopup="dialog"
        data-tip="Go to another village"
        on.click={dialogs.set_signpost_open(true)}
      >
        <Icon name={icons.signpost}/>"Village {game.village_number}"
      </button>
      <button class="ghost" on.click={dialogs.set_almanac_open(true)}>
        <Icon name={icons.book_open}/>"Almanac"
      </button>
      <button class="ghost" on.click={morning.start_over()}>
        <Icon name={icons.rotate_ccw}/>"Start over"
      </button>
      <div class="time-of-day">
        if not game.week.is_evening() {
          <ClockButtons/>
        } else if not ripple.is_traveling {
          <Evening key={game.village_number}/>
        }
      </div>
    </div>
  </header>
}

view ClockButtons() {
  <button class="ghost" on.click={game.toggle_pause()}>
    if game.is_paused {
      <Icon name={icons.play}/>"Resume"
    } else {
      <Icon name={icons.pause}/>"Pause"
    }
  </button>

  // A rest during a ripple, or by the second half of a double click, could sleep through a caller
  // who hasn't been seen yet.
  <button disabled={ripple.is_traveling} on.click={if event.click_count < 2 { game.rest() }}>
    if game.next_caller is none {
      <Icon name={icons.sunset}/>"Rest until evening"
    } else {
      <Icon name={icons.fast_forward}/>"Wait for a caller"
    }
  </button>
}
