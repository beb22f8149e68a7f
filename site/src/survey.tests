import ./helpers { cliff, dig_room }

test "the route follows a bent passage to the middle of the room at its end" {
  var caves = cliff()
  dig_room(edit caves, 1, 10, 40, 1)
  dig_room(edit caves, 40, 11, 1, 30)
  dig_room(edit caves, 34, 41, 13, 11)
  shape = Shape.of(caves, grid.cell_at(1, 10))
  expect shape.mouth() == vec2(1.5, 10.5)
  expect (shape.heart() - vec2(40.5, 46.5)).length() <= 1
  expect shape.heart() + shape.reach == vec2(47, 52)
  expect shape.route.all(place => caves.is_hollow(grid.cell_under(place)))
}
