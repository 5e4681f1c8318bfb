// The evening's ledger, and the ways on from it.
import icons { Icon }
import widgets/dialog
import ../rules/clock { Day }
import ../rules/founding { village_after }
import ../rules/ledger { Entry, erasure_count, favors_standing, ledger }
import ../rules/wishes { Wish }
import ../scene/people { Portrait }
import ../state/dialogs
import ../state/game
import ../state/morning
import ../words/accounts { describe_entry, verdict }
import ../words/needs { describe_wish }
import ./blame { Blame }
import ./way { Way }

// The ledger opens by itself once no other dialog is open, and can be put down to look at the
// village.
pub view Evening() {
  var is_open = false
  var is_reading_way = false
  live day = game.week.day()
  live way = game.puzzle.way_at(game.now)

  task open_in_turn {
    await until not dialogs.is_any_open
    @is_open = true
  }

  <button class="primary" on.click={@is_open = true}>
    <Icon name={icons.moon}/>"Open the ledger"
  </button>
  if @is_open {
    <dialog.Dialog class="ledger" aria-labelledby="evening-title" on.close={@is_open = false}>
      <div class="night">
        // The focus starts here, so that a key meant for a plot can't skip the evening.
        <h2 id="evening-title" tabindex="-1" autofocus={true}>"{@day.title} evening"</h2>
        <p id="tally">
          "Favors standing tonight: {favors_standing(game.requests)} of {game.requests.size}"
        </p>
        if @day.next() is none { <Verdict/> }
        if @way is not none {
          <button class="small" on.click={@is_reading_way = not @is_reading_way}>
            if @is_reading_way { "Back to the ledger" } else { "Read the old gardener’s way" }
          </button>
        }
      </div>
      <div class="pages" key={@is_reading_way}>
        if @is_reading_way and @way is some(steps) {
          <Way steps={steps}/>
        } else {
          <Pages day={@day}/>
        }
      </div>
      <div class="ways-on">
        <button class="ghost" on.click={morning.relive_day()}>"Live {@day.title} again"</button>
        <button class="ghost" on.click={@is_open = false}>"Look around"</button>
        if @day.next() is some(tomorrow) {
          <button class="primary" on.click={morning.begin_next_day()}>
            "Begin {tomorrow.title}"
          </button>
        } else {
          <button on.click={morning.start_over()}>"Play again"</button>
          <button class="primary" on.click={morning.go_to(village_after(game.village_number))}>
            "Next village"
          </button>
        }
      </div>
    </dialog.Dialog>
  }
}

view Pages(day: Day) {
  live entries = ledger(game.history, day)
  live missed = @entries.filter(entry => entry.cause == :too_late)

  <section id="granted">
    <h3>"Wishes granted"</h3>
    <Entries entries={@entries.filter(entry => entry.is_good_news())}/>
  </section>
  <section id="erased">
    <h3>"Favors erased"</h3>
    <Entries entries={@entries.filter(entry => entry.cause is :deed(_, :erased))}/>
  </section>
  if not @missed.is_empty() {
    <section id="missed"><h3>"Left unanswered"</h3><Entries entries={@missed}/></section>
  }
}

view Entries(entries: [Entry]) {
  if entries.is_empty() { <p>"None today."</p> }
  <ul>
    for i, entry in entries key i {
      <li>
        <Portrait wish={entry.wish}/>
        <div><b>{describe_wish(entry.wish)}</b><Account entry={entry}/></div>
      </li>
    }
  </ul>
}

view Account(entry: Entry) {
  if entry.cause is :deed(deed, :erased) {
    if stands(entry.wish) { <span class="badge success">"since restored"</span> }
    // A ledger is a record, so it keeps the reasons of that moment.
    <Blame wish={entry.wish} deed={deed} deeds={game.deeds.filter(done => done.at <= entry.at)}/>
  } else if describe_entry(entry, game.actions) is some(account) {
    <p>{account}</p>
  }
}

fn stands(wish: Wish) -> Bool { game.history.standing(wish, game.now) == :granted }

view Verdict() {
  disappointed = game.puzzle.wishes.size - favors_standing(game.requests)

  <p id="verdict">{verdict(disappointed, erasure_count(game.history))}</p>
}
