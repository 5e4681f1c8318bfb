// The frame round a village: its sky, its year and its clock.
import ../rules/clock { Time, calendar_year, clock_text, day_of, daylight_spent }

pub view Sky(year: Int, now: Time, caption: Str, children: view(), ...section) {
  spent = daylight_spent(now)
  dusk = ((spent - 0.7) / 0.3).clamp(0.0, 1.0)

  <section
    class="sky"
    class.lamplit={dusk > 0.6}
    style.--modern="{year}%"
    style.--dusk="{(dusk * 100.0).round()}%"
    ...
  >
    <div class="sun" style.left="{24.0 + 66.0 * spent}%" style.top="{sun_depth(spent)}%"></div>
    <div class="cloud"></div>
    <div class="cloud far"></div>
    children()
    <hgroup><h2>{calendar_year(year)}</h2><p>{caption}</p></hgroup>
    <ClockFace now={now}/>
  </section>
}

// How far down the sky the sun is, in percent. It's highest at one o'clock.
fn sun_depth(spent: F64) -> F64 { 6.0 + 105.0 * (spent - 0.42) * (spent - 0.42) }

view ClockFace(now: Time) {
  <div class="clock">
    <p>"{day_of(now).title} " <b>{clock_text(now)}</b></p>
    <svg viewBox="-20 -20 40 40" aria-hidden="true">
      <circle r="18"/>
      <path d="M0-15v2M0 15v-2M-15 0h2M15 0h-2" stroke-width="1"/>
      <path d="M0 0v-8" stroke-width="2.6" transform="rotate({now / 2 % 360})"/>
      <path d="M0 0v-13" transform="rotate({now % 60 * 6})"/>
    </svg>
  </div>
}
