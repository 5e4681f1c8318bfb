// The old gardener's way: one list of deeds that wins the village.
import ../rules/clock { clock_text, day_of }
import ../rules/puzzle { Step }
import ../scene/people { Portrait }
import ../words/deeds { describe_action }

pub view Way(steps: [Step]) {
  <section id="way">
    <h3>"The old gardener’s way"</h3>
    <p>"“Here’s how I pleased all fifteen, and erased nothing.”"</p>
    <ol>
      for i, step in steps key i {
        day = day_of(step.deed.at)
        <li class.new-day={i == 0 or day_of(steps[i - 1].deed.at) != day}>
          <small>"{day.title} {clock_text(step.deed.at)}"</small>
          <Portrait wish={step.wish}/>
          <span>"I {describe_action(step.deed.action)}, for {step.wish.asker}."</span>
        </li>
      }
    </ol>
  </section>
}
