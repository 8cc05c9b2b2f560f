// How times, dates and a week's hours are worded.
import time { Date, TimeOfDay }
import ./hours { Day, Hours, Week }

pub const weekday_names: [Str; 7] = [
  "Monday", "Tuesday", "Wednesday", "Thursday", "Friday", "Saturday", "Sunday",
]

// Signs in the mall use the 24-hour clock, so the app does too.
pub fn clock_text(at: TimeOfDay) -> Text { "{at.hour.zero_pad(2)}:{at.minute.zero_pad(2)}" }

// Such as "Monday 8 March".
pub fn date_text(date: Date) -> Text {
  "{weekday_names[date.weekday() - 1]} {date.day} {time.month_names[date.month - 1]}"
}

// Days in a row that have the same hours are given together.
pub fn week_text(week: Week) -> Text {
  days = match week {
    :always_open => return "Always open"
    :every_day(hours) => return hours_text(hours)
    :by_day(each_day) => each_day.in_order()
  }

  var parts = List<Text>(), first = 0
  for last, day in days {
    if days.get(last + 1) == day { continue }
    through = if first == last { "" } else { "–{weekday_names[last][..3]}" }
    parts.push("{weekday_names[first][..3]}{through} {day_text(day)}")
    first = last + 1
  }

  parts.join(", ")
}

fn day_text(day: Day) -> Text {
  match day {
    :closed => "closed"
    :all_day => "all day"
    :open(hours) => hours_text(hours)
  }
}

fn hours_text(hours: Hours) -> Text { "{clock_text(hours.opens)}–{clock_text(hours.closes)}" }
