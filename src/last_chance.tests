import ./planner { leg, noon }

fn too_late_for(goals: [Text], legs: [Leg], is_step_free: Bool = false) -> Moment? {
  too_late_at(legs, goals, Trip { start: "a", leaves_at: noon, is_step_free })
}

test "the way that lasts longest counts, though it's slower or leads to another goal" {
  legs = [
    leg("a", "z", 1, closes_in: 10m),
    leg("a", "b", 5, closes_in: 40m),
    leg("b", "z", 5, closes_in: 30m),
    leg("b", "y", 9),
  ]
  expect too_late_for(["z"], legs) == noon + 20m
  expect too_late_for(["z", "y"], legs) == noon + 35m
}

test "it's never too late at a goal, or by a way that doesn't close" {
  expect too_late_for(["a"], []) is none
  expect too_late_for(["z"], [leg("a", "z", 1, has_stairs: true)]) is none
}

test "it's already too late if there's no way that she may take" {
  expect too_late_for(["z"], [leg("a", "z", 1, has_stairs: true)], is_step_free: true) == noon
  expect too_late_for(["z"], [leg("a", "z", 5, closes_in: each(0s, 5m))]) == noon
}
