// The later view, which shows the present or any year on the way to it.
import ../rules/clock { calendar_year }
import ../rules/growth { Event, century }
import ../scene/diorama { Diorama }
import ../scene/markers { Cursor, Label }
import ../scene/rings { Rings }
import ../scene/sky { Sky }
import ../state/game
import ../state/hand
import ../state/ripple
import ../state/spotlight
import ../words/deeds { describe_plot }
import ../words/story { headline }

const years_in_the_news = 22

pub view Present() {
  live is_today = ripple.year == century
  live caption = if @is_today {
    "where they ask"
  } else {
    "{(century - ripple.year).with_noun("year", "years")} ago"
  }

  <Sky id="present" year={ripple.year} now={game.now} caption={@caption}>
    <Diorama
      role="img"
      aria-label="The village in {calendar_year(ripple.year)}"
      village={ripple.village}
      requests={ripple.requests}
      picked={spotlight.picked}
    >
      if ripple.is_traveling and game.actions.last() is some(action) {
        <Rings center={action.spot()} year={ripple.year}/>
      } else if hand.cursor is some(spot) {
        <Cursor spot={spot} note={describe_plot(ripple.village.plot(spot))}/>
      }
      for i, event in game.events key i {
        if not @is_today and is_recent(event, ripple.year) {
          <Label spot={event.spot} words={headline(event.what)}/>
        }
      }
    </Diorama>
    if not @is_today and not ripple.is_traveling {
      <button class="primary" on.click={ripple.look_at(century)}>"Back to 2027"</button>
    }
  </Sky>
}

fn is_recent(event: Event, year: Int) -> Bool { 0 <= year - event.year < years_in_the_news }
