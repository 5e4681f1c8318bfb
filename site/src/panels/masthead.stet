import icons { Icon }
import ../state/game

pub view Masthead() {
  <header>
    <h1>"Gardener of Two Centuries"</h1>
    <div class="row">
      if not game.week.is_evening() { <ClockButtons/> }
    </div>
  </header>
}

view ClockButtons() {
  <button class="ghost" on.click={game.toggle_pause()}>
    if game.is_paused {
      <Icon name={icons.play}/>"Resume"
    } else {
      <Icon name={icons.pause}/>"Pause"
    }
  </button>

  // The second half of a double click would sleep through the caller that the first half met.
  <button on.click={if event.click_count < 2 { game.rest() }}>
    if game.next_caller is none {
      <Icon name={icons.sunset}/>"Rest until evening"
    } else {
      <Icon name={icons.fast_forward}/>"Wait for a caller"
    }
  </button>
}
