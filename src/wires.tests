fn at(x: Int, y: Int) -> Pixel { Pixel { x, y } }

fn layout_of(centers: [Pixel]) -> Layout {
  Layout(at(80, 100), centers.map(center => Mark { center, radius: 15 }))
}

test "neighbors are joined by a straight line" {
  var layout = layout_of([at(0, 50), at(80, 150)])
  expect layout.join(at(0, 50), at(80, 150)) == [at(80, 150)]
}

test "a wire that skips a panel passes to one side" {
  var layout = layout_of([at(0, 50), at(80, 50), at(160, 50)])
  expect layout.join(at(0, 50), at(160, 50)) == [at(12, 34), at(148, 34), at(160, 50)]
}

test "a wire bends around a center that's in its lane" {
  var layout = layout_of([at(0, 50), at(80, 30), at(160, 50)])
  expect layout.join(at(0, 50), at(160, 50))[1..5]
    == [at(65, 34), at(73, 45), at(88, 45), at(95, 34)]
}

test "six wires along one row each get a lane" {
  centers = List.filled_by(12, column => at(80 * column, 50))
  var layout = layout_of(centers), heights = Set<Int>()
  for first in 0..6 {
    heights.add(layout.join(centers[first], centers[first + 6])[0].y)
  }

  expect heights.size == 6
}
