// The landmarks. They never move, but they do keep up with the times.
import ../rules/village { Landmark }

const year_of_tiles = 32
const year_of_solar_panels = 88

pub view Building(landmark: Landmark, year: Int, is_wheel_turning: Bool) {
  <g
    class="building kind-{landmark.name}"
    class.thatched={year < year_of_tiles and landmark != :chapel}
  >
    match landmark {
      :bench => <Bench/>
      :chapel => {
        <House/>
        <Spire/>
      }
      :cottage => <House has_panels={year >= year_of_solar_panels}/>
      :school => {
        <House has_panels={year >= year_of_solar_panels}/>
        <path d="M13-33v-24" stroke="#5b4636" stroke-width="1.5"/>
        <path d="M13-57l15 4-15 5z" fill="#e8b33c"/>
      }
      :bakery => {
        <House/>
        <path d="M2-3l22-12 6 8L8 5z" fill="#fff6e6"/>
        <path d="M5-4.5l6 8M13-9l6 8M21-13.5l6 8" stroke="#d2553f" stroke-width="4"/>
      }
      :mill => {
        <House/>
        <Wheel is_turning={is_wheel_turning}/>
      }
    }
  </g>
}

view House(has_panels: Bool = false) {
  <path class="wall" d="M-26 0L0 14v-24l-26-14z"/>
  <path class="gable" d="M0 14L26 0v-24l-13-10L0-10z"/>
  <path class="window" d="M-21-7l6 3.3v-8l-6-3.3zM-10-1l6 3.3v-8l-6-3.3zM11-17l4-2.2v-5l-4 2.2z"/>
  <path d="M9 9l8-4.3v-13L9-4z" fill="#5b4636"/>
  <path class="far-roof" d="M13-35l-28-15 15 11 29 16z"/>
  <path class="roof" d="M-30-23L-1-7l15-28-29-15z"/>
  <path d="M-9-44v-11l6 1v13z" fill="#8a6a58"/>
  if has_panels {
    <path d="M-20-25l17 9 7-13-17-9z" fill="#33507a" stroke="#c9d8ea"/>
  }
}

view Spire() {
  <path class="wall" d="M-13-38l9 5v-25l-9-5z"/>
  <path class="gable" d="M-4-33l9-5v-25l-9 5z"/>
  <path class="roof" d="M-15-62l11 6v-36z"/>
  <path class="far-roof" d="M7-62l-11 6v-36z"/>
  <path d="M-1-45l3-1.6v-7l-3 1.6z" fill="#5b4636"/>
}

view Wheel(is_turning: Bool) {
  <g transform="translate(27 3) matrix(.87 -.48 0 1 0 0)">
    <g class="wheel" class.turning={is_turning}>
      <circle r="13" stroke-width="3.5"/>
      <path d="M-17 0h34M0-17v34M-12-12l24 24M12-12l-24 24" stroke-width="2.4"/>
    </g>
  </g>
}

view Bench() {
  <path d="M-12 6v-17M10-6v-17M-5 10v-7M17-2v-7" stroke="#4d3a2b" stroke-width="2"/>
  <path d="M-14 0l25-14 8 4.5-25 14z" fill="#c98f52"/>
  <path d="M-14-5l25-14v-6l-25 14z" fill="#b37a42"/>
}
