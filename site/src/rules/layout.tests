import ./samples { forked }

test "shoots are laid end to end, each turned from its parent" {
  layout = Layout(forked())
  expect layout.pose(3).to == Point { x: 0.0, y: 120.0 }

  // The branch leaves the trunk 60 mm up, and runs for 60 mm at 60 degrees.
  end = layout.pose(5)
  expect end.to.x.is_near(51.96, 0.01) and end.to.y.is_near(90.0, 0.01)
  expect end.reach == 120
  expect layout.bounds == Bounds { left: 0.0, right: end.to.x, bottom: 0.0, top: 120.0 }
}

expect radius(31416).is_near(10.0, 0.001)
