import ./hours { daily, day, week_of }

test "the same hours every day are written once, even if they run past midnight" {
  expect week_text(daily("05:00", "00:30")) == "05:00–00:30"
}

test "days in a row that have the same hours are written together" {
  expect week_text(week_of(day("07:00", "21:00"), day("07:00", "21:00"), :closed))
    == "Mon–Sat 07:00–21:00, Sun closed"
  expect week_text(week_of(:closed, :all_day, day("10:00", "01:00")))
    == "Mon–Fri closed, Sat all day, Sun 10:00–01:00"
}
