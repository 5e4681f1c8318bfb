// The ordered list of deeds that the present is made from, with the newest on top.
import ../rules/clock { clock_text, day_of }
import ../rules/ledger { entries_for_deed }
import ../rules/week { Deed, actions_of }
import ../state/game
import ../state/ripple
import ../state/striking
import ../words/deeds { describe_action }
import ../words/story { consequences, describe_event }

pub view Journal() {
  live count = game.deeds.size

  <section id="journal" aria-label="Your deeds" tabindex="0">
    if @count == 0 {
      <p>
        "They want it today, and it takes a hundred years to grow. Pick a plot in 1927, and watch the "
        "century pass. Each deed takes an hour, and may undo a favor that you’ve already done."
      </p>
    }
    <ol reversed={true}>
      // A line goes with its deed, so that a strike never leaves the focus on another's button.
      for i, deed in reverse game.deeds key deed.at {
        <Line deeds={game.deeds[..i + 1]} has_landed={i + 1 < @count or not ripple.is_traveling}/>
      }
    </ol>
  </section>
}

// Tells of the last of these deeds.
view Line(deeds: List<Deed>, has_landed: Bool) {
  live index = deeds.size - 1
  live story = consequences(game.village_number, actions_of(deeds), @index)

  deed = game.deeds.get(@index) else return

  <li>
    <small>"{day_of(deed.at).title.first_bytes(3)} {clock_text(deed.at)}"</small>
    <div>
      <b id="deed-{deed.at}">"You {describe_action(deed.action)}."</b>
      if has_landed {
        for entry in entries_for_deed(game.history, @index) key entry.wish.asker {
          if entry.cause is :deed(_, effect) {
            <span class="effect is-{effect.name}">"{entry.wish.asker}’s wish {effect.name}"</span>
          }
        }
        for i, event in @story.caused key i { <p>{describe_event(event)}</p> }
        for i, event in @story.prevented key i {
          <p>"No longer so: " <del>{describe_event(event)}</del></p>
        }
      }
    </div>
    if game.week.is_still_open(deed.at) {
      <button class="small" aria-describedby="deed-{deed.at}" on.click={striking.strike(deed)}>
        "Strike out"
      </button>
    }
  </li>
}
