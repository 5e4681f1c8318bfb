// All of the village's laws, so that any accident can be understood afterward.
import widgets/dialog
import widgets/shortcuts
import ../rules/growth { years_standing_dead, years_to_die }
import ../rules/tree { Species, Tree }
import ../scene/plants { LivingTree }
import ../state/keys
import ../words/tools { habits }

pub view Almanac(on.close) {
  <dialog.Dialog class="almanac" aria-labelledby="almanac-title" on.close={on.close()}>
    <header>
      <h2 id="almanac-title">"The gardener’s almanac"</h2>
      <button class="primary" on.click={on.close()}>"Close"</button>
    </header>
    <div class="plates">
      for species in Species.all { <Plate species={species}/> }
    </div>
    <dl class="laws">
      <dt>"Light"</dt>
      <dd>
        "An oak, poplar or willow that’s left to grow shades the eight plots round it. A shorter tree "
        "dies after {years_to_die} years of shade, or of the wrong soil, and stands dead for "
        "{years_standing_dead} more. A pruned tree casts no shade, drops no acorns and never falls."
      </dd>
      <dt>"Water"</dt>
      <dd>
        "It goes sideways or downhill from the spring at E1, and runs by the shortest open way to F9. "
        "Anywhere else, it lies still. Either kind dampens the eight plots round it."
      </dd>
      <dt>"Logs"</dt>
      <dd>
        "A fallen poplar lies over the next two plots downwind. It leaves no log if it hits a building "
        "or the bench, or falls out of the village, since it’s then sawn up. A log is across the brook "
        "only if the first of those plots has running water, and the second has no water. So a log "
        "whose end lies in the water, as at a bend, doesn’t count."
      </dd>
      <dt>"Time"</dt>
      <dd>
        "A minute passes each second, and a deed takes an hour. A wish has to be answered by its "
        "deadline, but an erased favor can be restored on any day. The clocks wait while this is open."
      </dd>
      <dt>"Slips"</dt>
      <dd>
        "Until dusk, you can strike out any of today’s deeds in the journal, as if you had rested "
        "through its hour. The hour isn’t given back. If a later deed couldn’t have been done without "
        "it, strike that one first."
      </dd>
    </dl>
    <details>
      <summary>"Keys"</summary>
      <p>"Tab to the village of 1927. The arrows go from plot to plot, and Enter uses the tool."</p>
      <shortcuts.Sheet commands={keys.commands}/>
    </details>
  </dialog.Dialog>
}

view Plate(species: Species) {
  <figure>
    <svg viewBox="-80 -104 160 128" aria-hidden="true">
      <ellipse cy="-1" rx="76" ry="8" fill="#c5dd9a"/>
      <g transform="translate(-38)">
        <LivingTree tree={Tree { species, age: 70 }}/><text y="19">"wild"</text>
      </g>
      <g transform="translate(38)">
        <LivingTree tree={Tree { species, age: 70, is_pruned: true }}/><text y="19">"pruned"</text>
      </g>
    </svg>
    <figcaption><b>{species.name}</b>{habits(species)}</figcaption>
  </figure>
}
