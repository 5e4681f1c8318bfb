// The century between the two views, with a pin for each year in which something happened.
import ../rules/clock { calendar_year }
import ../rules/growth { century }
import ../state/game
import ../state/ripple
import ../words/story { describe_event }

pub view Timeline() {
  live eventful_years = Set.of(game.events.map(event => event.year))

  <div id="timeline">
    <span>{calendar_year(0)}</span>
    <div class="track">
      <input
        type="range"
        aria-label="Year to look at"
        min={calendar_year(0)}
        max={calendar_year(century)}
        value={calendar_year(ripple.year)}
        on.input={ripple.look_at(value - calendar_year(0))}
      />
      <div class="pins">
        for year in @eventful_years { <Pin year={year}/> }
      </div>
    </div>
    <span>{calendar_year(century)}</span>
  </div>
}

view Pin(year: Int) {
  live events = game.events.filter(event => event.year == year)
  live story = @events.map(describe_event).join(" ")

  <button
    class="plain pin"
    class.death={@events.any(event => event.what is :died(_) | :crushed(_))}
    class.windfall={@events.any(event => event.what is :fell(_))}
    class.ahead={year > ripple.year}
    style.left="{year}%"
    aria-label={@story}
    data-tip={@story}
    on.click={ripple.look_at(year)}
  ></button>
}
