// How closures and their passages are written on the staff's screens.
import zone { LocalTime }
import ../../share/time_text { clock_text, date_text }
import ../../src/closures { ClosureDetails }
import ../../src/junctions { Junction }
import ../../src/passages { Passage }

// Each passage's label, by its id. Two may join the same junctions, so it ends with a sign.
pub fn passage_labels(all_passages: [Passage], all_junctions: [Junction]) -> Map<Text, Text> {
  names = Map.of(all_junctions, junction => (junction.id, junction.details.name))
  Map.of(all_passages, passage => {
    (first, second) = (passage.details.first, passage.details.second)
    between = "{names.get(first.junction_id) else ""} – {names.get(second.junction_id) else ""}"
    (passage.id, "{between} (“{first.sign}”)")
  })
}

// Such as "Monday 1 March 2027, 14:00–16:00".
pub fn period_text(details: ClosureDetails) -> Text {
  ClosureDetails { starts, ends, .. } = details
  if starts.date == ends.date { return "{wall_text(starts)}–{clock_text(ends.time)}" }
  "{wall_text(starts)} until {wall_text(ends)}"
}

fn wall_text(wall: LocalTime) -> Text {
  "{date_text(wall.date)} {wall.date.year}, {clock_text(wall.time)}"
}
