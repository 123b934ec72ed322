// A square of squares, which can be read a line at a time from either wall.

// The door is in the top wall.
pub type Wall = left | door

// Rows are counted from the door, and columns from the left wall.
pub data Spot { row: Size, column: Size }

// The lines that end at the left wall are the rows, and those that end at the door are the columns.
// A square's depth is the number of squares between it and the wall.
pub fn Wall.spot(self, line: Size, depth: Size) -> Spot {
  match self {
    :left => Spot { row: line, column: depth }
    :door => Spot { row: depth, column: line }
  }
}

pub fn Wall.line_through(self, spot: Spot) -> Size {
  match self {
    :left => spot.row
    :door => spot.column
  }
}

pub fn Wall.depth_of(self, spot: Spot) -> Size {
  match self {
    :left => spot.column
    :door => spot.row
  }
}

pub type Grid<T> { pub readonly rows: List<List<T>> }
  claim every row in @rows { row.size == @rows.size }

pub fn Grid.filled_by<T>(size: Size, value_at: fn(Spot) -> T) -> Grid<T> {
  Grid {
    rows: List.filled_by(size, row => List.filled_by(size, column => value_at(Spot {
      row,
      column,
    }))),
  }
}

pub fn Grid.size(self) -> Size { @rows.size }

pub fn Grid.has_spot(self, spot: Spot) -> Bool { spot.row < @size() and spot.column < @size() }

pub fn Grid.at<T: Copy>(self, spot: Spot) -> T { @rows[spot.row][spot.column] }

pub fn Grid.set(edit self, spot: Spot, take value: T) { @rows[spot.row][spot.column] = value }

// Every spot, in reading order.
pub fn Grid.spots(self) -> List<Spot> {
  var spots = List<Spot>()
  for row in 0..@size() {
    for column in 0..@size() { spots.push(Spot { row, column }) }
  }

  spots
}

// A row or a column, beginning with the square that's against the wall.
pub fn Grid.line<T: Copy>(self, wall: Wall, index: Size) -> List<T> {
  require index < @size()
  claim result.size == @size()
  claim every depth in 0..@size() { result[depth] == @at(wall.spot(index, depth)) }

  List.filled_by(@size(), depth => @at(wall.spot(index, depth)))
}

// The numbers from 0 up to this size, as a list.
pub fn indexes(size: Size) -> List<Size> { List.filled_by(size, index => Size(index)) }
