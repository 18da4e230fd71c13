type BoxNumber = Size where it < 8

test "boxes stay inside and apart, and edges run down between them" (
  pairs: List<(BoxNumber, BoxNumber)>,
) {
  widths = [60.0, 140.0, 80.0, 50.0, 200.0, 60.0, 90.0, 70.0]
  edges = pairs.filter(((a, b)) => a < b).map(((upper, lower)) => Edge { upper, lower })
  layout = lay_out(widths, edges)
  for box, center in layout.centers {
    half = widths[box] / 2.0
    expect half - 0.01 <= center.x <= layout.width - half + 0.01 and 0.0 < center.y < layout.height
    for other, point in layout.centers[..box] {
      expect point.y != center.y or (point.x - center.x).abs() > half + widths[other] / 2.0
    }

    for route in layout.routes {
      for point in route[1..route.size - 1] {
        expect point.y != center.y or (point.x - center.x).abs() > half
      }
    }
  }

  for at, route in layout.routes {
    expect route.first() == layout.centers[edges[at].upper]
    expect route.last() == layout.centers[edges[at].lower]
    for step in 1..route.size { expect route[step].y == route[step - 1].y + row_height }
  }
}

test "a chain is a straight column" {
  layout = lay_out([60.0, 100.0], [Edge { upper: 1, lower: 0 }])
  expect layout.centers == [Point { x: 50.0, y: 73.0 }, Point { x: 50.0, y: 15.0 }]
}

expect lay_out([], []).centers.is_empty()

test "a row that would be too wide is split" {
  edges = List.filled_by(8, box => Edge { upper: box, lower: 8 })
  rows = lay_out(List.filled(9, 100.0), edges).centers.map(center => center.y)
  expect rows == [15.0, 15.0, 15.0, 15.0, 73.0, 73.0, 73.0, 73.0, 131.0]
}

test "unconnected parts stay together" {
  edges = [
    Edge { upper: 0, lower: 1 },
    Edge { upper: 2, lower: 3 },
    Edge { upper: 2, lower: 4 },
    Edge { upper: 5, lower: 6 },
  ]
  expect lay_out([60.0, 100.0, 80.0, 56.0, 100.0, 70.0, 160.0], edges).width < 480.0
}
