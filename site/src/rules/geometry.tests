const box = Outline([xy(0, 0), xy(40, 0), xy(40, 20), xy(0, 20)])

test "directions go clockwise from east" {
  expect distance(direction(0), xy(1, 0)) < 1e-9
  expect distance(direction(90), xy(0, 1)) < 1e-9
}

test "the nearest point of a segment may be one of its ends" {
  segment = Segment { from: xy(0, 0), to: xy(10, 0) }
  expect segment.nearest_to(xy(4, 3)) == xy(4, 0)
  expect segment.distance_to(xy(13, 4)) == 5.0
  expect Segment { from: xy(1, 1), to: xy(1, 1) }.distance_to(xy(4, 5)) == 5.0
}

test "a segment finds where it comes near a point or a bar, and where it leaves" {
  path = Segment { from: xy(0, 0), to: xy(16, 0) }
  shares = path.crossings_around(Segment { from: xy(8, 3), to: xy(8, 3) }, 5)
  expect shares.has(0.25) and shares.has(0.75)
  expect path.crossings_around(Segment { from: xy(8, 6), to: xy(8, 6) }, 5).is_empty()
  bar = Segment { from: xy(6, -50), to: xy(6, 50) }
  expect path.crossings_around(bar, 2).sorted() == [0.25, 0.5]
  expect path.crossings_around(Segment { from: xy(0, 3), to: xy(16, 3) }, 2).is_empty()
}

test "an outline knows its area, its inside and which way each side faces" {
  expect box.area() == 800.0
  expect box.contains(xy(39, 19)) and box.contains(xy(40, 20))
  expect not box.contains(xy(41, 10)) and not box.contains(xy(10, -1))
  expect box.side_nearest_to(xy(38, 10)).outward == xy(1, 0)
  expect box.side_nearest_to(xy(20, -9)).outward == xy(0, -1)
}
