// The ground, and all that lies flat on it.
import ../rules/spot { Spot, all_spots, area }
import ../rules/village { Village, Water }
import ../rules/water { outfall }
import ./projection { ground_plane, standing_on }

pub view Land(village: Village) {
  <Bedrock/>
  if village.plot(outfall).water == :running {
    <g transform={standing_on(outfall)}>
      <path d="M-27 5l18 10v28l-18-10z" fill="#62b4d9"/>
      <path class="fall" d="M-22 9v26M-14 13v26"/>
      // A rock parts the fall, so that the column's letter has something dark behind it.
      <path class="rock" d="M-24 22l4-3 6 2 2 5-1 9-6 1-5-3z"/>
    </g>
  }

  <Coordinates/>
  <g transform={ground_plane}>
    <Meadow village={village}/>
    // This inner picture cuts the brook off at the edge of the land.
    <svg x="-0.5" y="-0.5" width="9" height="9" viewBox="-0.5 -0.5 9 9">
      <Channels village={village}/>
    </svg>
    for spot in all_spots key spot.index() {
      if village.shaded_from(spot) is not none { <Square spot={spot} class="shade"/> }
    }
  </g>
}

// One plot's outline, to be drawn in the ground plane.
pub view Square(spot: Spot, ...rect) {
  <rect x={F64(spot.column) - 0.5} y={F64(spot.row) - 0.5} width="1" height="1" .../>
}

view Bedrock() {
  <path d="M26 264l324 180v28L26 292z" fill="#8c6847"/>
  <path d="M674 264L350 444v28l324-180z" fill="#6f5038"/>
  <path d="M26 263l324 180 324-180v7L350 450 26 270z" fill="#6c9548"/>
}

view Coordinates() {
  for spot in area("A9", "I9").spots() key spot.column {
    <text class="coordinate" transform={standing_on(spot)} x="-18" y="32">{spot.letter()}</text>
  }

  for spot in area("I1", "I9").spots() key spot.row {
    <text class="coordinate" transform={standing_on(spot)} x="18" y="32">{spot.row + 1}</text>
  }
}

view Meadow(village: Village) {
  <rect x="-0.5" y="-0.5" width="9" height="9" fill="#a5cb6e"/>
  for spot in all_spots key spot.index() {
    if spot.index() % 2 == 0 { <Square spot={spot} fill="#aed378"/> }
  }

  <path class="lane" d="M.5 8.5V.5H3.2M5.6 .5H8.4M.5 6.5H{lower_lane_length(village)}.2"/>
  for i in 0..70 {
    // Stepping by numbers with no common factor scatters the flowers, the same way each time.
    x = F64(i * 37 % 87) / 10.0 - 0.3
    y = F64(i * i * 11 % 83) / 10.0 - 0.1
    <circle class="flower-{i % 3}" cx={x} cy={y} r="0.03"/>
  }
}

// It stops short of the brook, which never comes nearer to the street than column C.
fn lower_lane_length(village: Village) -> Int {
  area("B7", "D7").spots().find_where(spot => village.plot(spot).ground == :bed) else 3
}

view Channels(village: Village) {
  <path class="banks" d={course(village, [:dry, :still, :running])}/>
  <path class="still" d={course(village, [:still, :running])}/>
  <path class="running" d={course(village, [:running])}/>
  <path class="current" transform="translate(.12 -.12)" d={course(village, [:running])}/>
  <path class="current slow" transform="translate(-.11 .11)" d={course(village, [:running])}/>
  for spot in all_spots key spot.index() {
    if village.plot(spot).water == :still {
      <g transform="translate({spot.column} {spot.row})" data-pond={spot.name()}>
        <circle cx="-0.09" cy="0.07" r="0.1" fill="#4f9a55"/>
        <circle cx="0.12" cy="-0.08" r="0.07" fill="#63ad5f"/>
        if village.year >= 20 { <circle cx="-0.11" cy="0.05" r="0.05" fill="#fbd5e4"/> }
      </g>
    }
  }
}

// A path through the middle of each channel that has one of these kinds of water.
fn course(village: Village, kinds: [Water]) -> Text {
  spots = all_spots.filter(spot => {
    village.plot(spot).is_channel() and kinds.has(village.plot(spot).water)
  })

  var path = ""
  for spot in spots {
    start = "M{spot.column} {spot.row}"
    path.add("{start}h0")
    if spot.shifted(1, 0) is some(next) and spots.has(next) { path.add("{start}h1") }
    if spot.shifted(0, 1) is some(next) and spots.has(next) { path.add("{start}v1") }
    if spot == outfall { path.add("{start}v.5") }
  }

  path
}
