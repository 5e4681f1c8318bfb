// Where the grid falls in the picture, which looks down on the village from one corner.
import ../rules/spot { Spot }

pub const picture_width = 700
pub const picture_height = 484

const half_plot_width = 36
const half_plot_height = 20
const far_corner_x = picture_width / 2
const far_corner_y = 84

// Under this transform a plot is a square of side 1, with its middle at (column, row).
pub const ground_plane: Text = "translate({far_corner_x} {far_corner_y + half_plot_height}) "
  + "matrix({half_plot_width} {half_plot_height} {-half_plot_width} {half_plot_height} 0 0)"

// The transform for something that stands upright in the middle of a plot.
pub fn standing_on(spot: Spot) -> Text {
  x = far_corner_x + (spot.column - spot.row) * half_plot_width
  y = far_corner_y + (spot.column + spot.row + 1) * half_plot_height
  "translate({x} {y})"
}

expect standing_on(Spot { column: 0, row: 0 }) == "translate(350 104)"
expect standing_on(Spot { column: 8, row: 1 }) == "translate(602 284)"
