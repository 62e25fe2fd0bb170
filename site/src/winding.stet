// Where each space goes on the board. The road winds down it in rows, like a snake, with the
// dungeon above its wall and the countryside below.

pub const space_width = 110
const row_height = 135
const wall_gap = 35
const side_margin = 105
const top_margin = 105
const bottom_margin = 60

// How far a bend's control points are from the end of its rows.
const bend = 95

pub data Point { x: Int, y: Int }

pub data Winding { lair: Int, home: Int, columns: Int }

// The gate's row is 0, so the dungeon's are negative.
fn Winding.row_of(self, space: Int) -> Int { space.floor_div(@columns) }

pub fn Winding.heads_left(self, space: Int) -> Bool { @row_of(space).floor_mod(2) == 1 }

pub fn Winding.point(self, space: Int) -> Point {
  along = space.floor_mod(@columns)
  column = if @heads_left(space) { @columns - 1 - along } else { along }
  rows_above = @row_of(space) - @row_of(@lair)
  Point {
    x: side_margin + column * space_width,
    y: top_margin + rows_above * row_height + (if space >= 0 { wall_gap } else { 0 }),
  }
}

pub fn Winding.width(self) -> Int { 2 * side_margin + (@columns - 1) * space_width }
pub fn Winding.height(self) -> Int { @point(@home).y + bottom_margin }

// The middle of the bend where the road leaves the dungeon.
pub fn Winding.gate(self) -> Point {
  Point { x: side_margin - bend * 3 / 4, y: (@point(-1).y + @point(0).y) / 2 }
}

// The places in the last row that the road doesn't reach.
pub fn Winding.beyond_home(self) -> List<Point> {
  List.filled_by(@columns - 1 - @home % @columns, i => @point(@home + 1 + i))
}

// An SVG path through the spaces from `first` to `last`.
pub fn Winding.path(self, first: Int, last: Int) -> Text {
  var path = "M{@point(first).x} {@point(first).y}"
  for space in first..last {
    (here, next) = (@point(space), @point(space + 1))
    outside = if @heads_left(space) { here.x - bend } else { here.x + bend }
    path.add(if here.y == next.y { "L" } else { "C{outside} {here.y} {outside} {next.y} " })
    path.add("{next.x} {next.y}")
  }

  path
}

// Where one of a crowd stands, from the middle of the space. More than three stand in two ranks.
// The back one's initials show above the front one's hoods, and on each side of their pointers.
pub fn place_in_crowd(index: Int, crowd: Int) -> Point {
  if crowd <= 3 { return Point { x: 34 * index - 17 * (crowd - 1), y: 8 } }
  at_the_back = crowd / 2
  (column, y) = if index < at_the_back {
    (2 * index + 1, -38)
  } else {
    (2 * (index - at_the_back), 20)
  }

  Point { x: 19 * column - 19 * (crowd - 1) / 2, y }
}
