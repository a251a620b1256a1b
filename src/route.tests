fn points_at(coordinates: [(Int, Int)]) -> List<Point> {
  coordinates.map(((x, y)) => Point { x, y })
}

fn corner() -> Route { Route(points_at([(0, 0), (30, 10), (30, 40)])) }

test "junctions go in order along their own segment, once each" {
  var route = corner()
  for point in points_at([(20, 7), (10, 3), (20, 7)]) { route.add_junction(0, point) }
  route.add_junction(1, Point { x: 29, y: 20 })
  expect route.points == points_at([(0, 0), (10, 3), (20, 7), (30, 10), (29, 20), (30, 40)])
  expect route.listed_indexes == [0, 0, 0, 1, 1]
}

test "a segment isn't turned back for a junction beyond an end that moved" {
  var route = corner()
  expect route.move_end(:last, Point { x: 30, y: 38 })
  route.add_junction(1, Point { x: 30, y: 39 })
  expect route.points == points_at([(0, 0), (30, 10), (30, 38)])
}

test "an end isn't moved onto the next point" {
  var route = Route(points_at([(0, 0), (1, 0), (30, 0), (31, 0)]))
  expect not route.move_end(:first, Point { x: 1, y: 0 })
  expect not route.move_end(:last, Point { x: 30, y: 0 })
  expect route.points == route.listed
}
