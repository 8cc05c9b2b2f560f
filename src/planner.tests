pub const noon = Moment.from_ms(43_200_000)

// `closes_in` counts from noon, when each of these trips begins.
pub fn leg(
  from: Str,
  to: Str,
  minutes: LegMinutes,
  has_stairs: Bool = false,
  closes_in: Duration? = none,
) -> Leg {
  closes_at = closes_in.map(it => noon + it)
  Leg { passage_id: "{from}{to}", from, to, minutes, has_stairs, closes_at }
}

// The passages on the quickest route from a to z.
fn route_to_z(legs: [Leg], is_step_free: Bool = false) -> Text? {
  routes = quickest_routes(legs, Trip { start: "a", leaves_at: noon, is_step_free })
  (try routes.get("z")).legs.map(it => it.passage_id).join(" ")
}

test "the quickest route may have more legs, in whatever order they were entered" {
  expect route_to_z([leg("b", "z", 2), leg("a", "z", 5), leg("a", "b", 2)]) == "ab bz"
  expect route_to_z([]) is none
}

test "a step-free route goes the long way round, or there's none" {
  stairs = leg("a", "z", 1, has_stairs: true)
  legs = [stairs, leg("a", "b", 9), leg("b", "z", 9)]
  expect route_to_z(legs) == "az"
  expect route_to_z(legs, is_step_free: true) == "ab bz"
  expect route_to_z([stairs], is_step_free: true) is none
}

test "a passage has to stay open until she's through it, counting the walk to it" {
  expect route_to_z([leg("a", "b", 3), leg("b", "z", 2, closes_in: 301s)]) == "ab bz"
  too_soon = each(300s, 4m, 0s, 0s - 1h)
  expect route_to_z([leg("a", "b", 3), leg("b", "z", 2, closes_in: too_soon)]) is none
}
