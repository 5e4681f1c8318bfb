// The village's notice board: what people are waiting for, and the favors done so far.
import ../rules/clock { clock_text, day_of, hour }
import ../rules/ledger { Request }
import ../rules/wishes { Wish }
import ../scene/markers { mood }
import ../scene/people { Portrait }
import ../state/game
import ../state/ripple
import ../state/spotlight
import ../words/needs { describe_wish, hint }
import ./blame { Blame }

pub view Board() {
  // Erased favors have no deadline, so they go below the wishes that do.
  live open = ripple.requests
    .filter(request => request.is_open())
    .sorted_by(request => request.standing != :waiting)
  live settled = ripple.requests.filter(request => not request.is_open())

  <section id="board" aria-label="Requests" class.stale={ripple.is_traveling}>
    <div class="notices" aria-live="polite">
      for request in @open key request.wish.asker { <Notice request={request}/> }
      if @open.is_empty() {
        <p class="quiet">"Nobody is waiting for anything just now."</p>
      }
    </div>
    <ul class="favors">
      for request in @settled key request.wish.asker {
        <li
          class="is-{mood(request.standing)}"
          tabindex="0"
          data-tip={describe_wish(request.wish)}
          on.pointerenter={spotlight.point_at(request)}
          on.pointerleave={spotlight.point_at(none)}
          on.focusin={spotlight.focus_on(request)}
          on.focusout={spotlight.focus_on(none)}
        >
          <Portrait wish={request.wish}/>
          "{request.wish.asker} "
          <span>
            if request.standing == :granted { "♥" } else { "gave up" }
          </span>
        </li>
      }
    </ul>
  </section>
}

view Notice(request: Request) {
  live wish = request.wish

  // A tap picks it out by giving it the focus.
  <article
    class="notice is-{mood(request.standing)}"
    class.chosen={spotlight.picked == request}
    tabindex="0"
    aria-label={describe_wish(@wish)}
    on.pointerenter={spotlight.point_at(request)}
    on.pointerleave={spotlight.point_at(none)}
    on.focusin={spotlight.focus_on(request)}
    on.focusout={spotlight.focus_on(none)}
  >
    <Portrait wish={@wish}/>
    <div>
      <header>
        <h3>{describe_wish(@wish)}</h3>
        if request.standing == :waiting {
          <span class="due" class.soon={@wish.due - game.now <= 2 * hour}>
            "by {clock_text(@wish.due)}"
          </span>
        }
      </header>
      if request.standing is :erased(deed) {
        <Blame wish={@wish} deed={deed} deeds={ripple.deeds}/>
      } else {
        <p class="plea">"“{@wish.plea}”"</p>
        <Hint wish={@wish}/>
      }
    </div>
  </article>
}

// Monday's hints are open from the start, since they're how the game is taught.
view Hint(wish: Wish) {
  if day_of(wish.asked) == :monday {
    <p class="hint">{hint(wish.need)}</p>
  } else {
    <details class="hint"><summary>"Hint"</summary>{hint(wish.need)}</details>
  }
}
