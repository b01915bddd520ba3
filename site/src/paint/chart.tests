const double = Jump { energy: 5, height: 120, distance: 250, degrees: 720, poise: 50 }

test "each measure is read in the unit that its axis shows" {
  expect Measure.all.map(measure => measure.read(double)) == [2.0, 50.0, 12.0, 25.0]
}

test "two turns and 50° of poise are in the middle of the first chart" {
  chart = chart_for(:turns, :poise, [double])
  expect chart.across.marks() == [0.5, 1.0, 1.5, 2.0, 2.5, 3.0, 3.5]
  expect chart.up.marks() == [0.0, 20.0, 40.0, 60.0, 80.0, 100.0]
  expect chart.place_of(double) == at(222.0, 158.0)
  expect chart.place(3.5, 100.0) == at(408.0, 8.0)
}

test "every jump is inside the plot" (across: Measure, up: Measure, jumps: List<Jump>) {
  chart = chart_for(across, up, jumps)
  for jump in jumps {
    point = chart.place_of(jump)
    expect top_left.x < point.x < bottom_right.x and top_left.y < point.y < bottom_right.y
  }
}

test "the trend is the line of least squares, and needs three points that aren't in a column" {
  expect trend([at(0.0, 0.0), at(20.0, 10.0), at(10.0, 20.0)]) == (at(0.0, 5.0), at(20.0, 15.0))
  expect trend([at(0.0, 0.0), at(20.0, 10.0)]) is none
  expect trend([at(5.0, 0.0), at(5.0, 1.0), at(5.0, 2.0)]) is none
}
