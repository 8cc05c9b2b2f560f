fn second(count: Int) -> Moment { Moment.from_seconds(1_800_000_000 + count) }

// The server's clock was a minute ahead. It's asked at 0, and reads 100 when the phone would
// show 40.
test "the next readings make up for a change of the phone's clock" {
  change = each(-600, -5, 5, 600)
  came_at = second(40 + change)
  first = closer_lead(1m, Reading { asked_at: second(0), server_time: second(100) }, came_at)
  expect came_at + first - second(100) >= prompt  // So it isn't late, and asks afresh.
  expect closer_lead(first, Reading { asked_at: came_at, server_time: second(100) }, came_at)
    == 1s * (60 - change)
}
