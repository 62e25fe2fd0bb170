test "every space is on the board, next to the one before it" {
  winding = Winding { lair: each(-1, -5, -12), home: each(7, 13, 25), columns: each(5, 7, 9) }
  for space in winding.lair..winding.home {
    (here, next) = (winding.point(space), winding.point(space + 1))
    expect 0 < here.x < winding.width() and 0 < here.y <= next.y < winding.height()
    step = if winding.heads_left(space) { -space_width } else { space_width }
    expect next.x == here.x + (if next.y == here.y { step } else { 0 })
    expect (here.y < winding.gate().y) == (space < 0)
  }
}

test "no two in a crowd stand in the same place" {
  crowd = each(1..=6)
  expect Set.of(List.filled_by(crowd, index => place_in_crowd(index, crowd))).size == crowd
}
