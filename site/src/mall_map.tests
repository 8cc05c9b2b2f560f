import ../../src/junctions { JunctionDetails }

fn junction_at(across: Across, down: Down) -> Junction {
  name = "{across},{down}"
  Junction { id: name, details: JunctionDetails { name, across, down } }
}

test "a click is placed on the grid, and one in the margin goes to the nearest edge" {
  expect spot_at(14.0 / 108.0, 64.0 / 78.0) == Spot { across: 10, down: 60 }
  expect spot_at(0.0, 1.0) == Spot { across: 0, down: 70 }
}

test "a second passage between the same junctions is drawn beside the first" {
  ends = (junction_at(10, 20), junction_at(30, 20))
  expect middle_of(ends, 0) == (20.0, 20.0)
  expect middle_of(ends, 1) == (20.0, 24.5)
}
