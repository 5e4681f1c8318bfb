// Places on the village's grid. Columns A to I run downwind, and rows 1 to 9 run downhill.
import json { Json }

pub const side = 9
pub const plot_count = side * side

pub type Coordinate = Int where 0 <= it < side
pub data Spot { column: Coordinate, row: Coordinate }
pub Spot is Json

pub const all_spots: List<Spot> = Area { from: at("A1"), to: at("I9") }.spots()

// Reads a name such as "C4". It's for names in the source, so a bad one is a bug.
pub fn at(name: Str) -> Spot { Spot { column: Int(name[0] - 'A'), row: Int(name[1] - '1') } }

pub fn Spot.letter(self) -> Text { "{Char(u8(@column) + 'A')}" }

pub fn Spot.name(self) -> Text { "{@letter()}{@row + 1}" }

pub fn Spot.index(self) -> Int { @row * side + @column }

// Returns none past the edge of the village.
pub fn Spot.shifted(self, columns: Int, rows: Int) -> Spot? {
  claim every spot: Spot {
    (result == spot) == (spot.column == @column + columns and spot.row == @row + rows)
  }

  Spot { column: try Coordinate.of(@column + columns), row: try Coordinate.of(@row + rows) }
}

const steps_around = [(-1, -1), (0, -1), (1, -1), (-1, 0), (1, 0), (-1, 1), (0, 1), (1, 1)]

pub spec fn Spot.touches(self, other: Spot) -> Bool {
  other != self and -1 <= other.column - @column <= 1 and -1 <= other.row - @row <= 1
}

// The plots that touch this one, by a side or a corner.
pub fn Spot.neighbors(self) -> List<Spot> {
  claim every spot in result { @touches(spot) }
  claim every spot: Spot {
    if @touches(spot) { result.has(spot) }
  }

  steps_around.filter_map(((columns, rows)) => @shifted(columns, rows))
}

// A rectangle of plots, which includes both of its corners.
pub data Area { from: Spot, to: Spot }

pub fn area(from: Str, to: Str) -> Area { Area { from: at(from), to: at(to) } }

pub spec fn Area.has(self, spot: Spot) -> Bool {
  @from.column <= spot.column <= @to.column and @from.row <= spot.row <= @to.row
}

pub fn Area.spots(self) -> List<Spot> {
  claim every spot in result { @has(spot) }
  claim every spot: Spot {
    if @has(spot) { result.has(spot) }
  }

  var spots = List<Spot>()
  for row in @from.row..=@to.row {
    for column in @from.column..=@to.column { spots.push(Spot { column, row }) }
  }

  spots
}

// Whether the two overlap or touch, by a side or a corner.
pub fn Area.meets(self, other: Area) -> Bool {
  @from.column <= other.to.column + 1
    and other.from.column <= @to.column + 1
    and @from.row <= other.to.row + 1
    and other.from.row <= @to.row + 1
}

pub fn Area.name(self) -> Text {
  if @from == @to { @from.name() } else { "{@from.name()}–{@to.name()}" }
}
