// Remembers each sign that she's shown at one junction. She may be halfway along a passage when her
// sign changes, and it may change again before she's through.
import ../../src/guide { Step }
import ./as_of { has_run_out }
import ./server_time

// `step` is the one that she has now.
pub helper shown_signs(step: Step?) {
  var shown: List<Step> = []
  live is_up = step is some(it) and server_time.now is some(now) and not has_run_out(it, now)

  pub live was_shown = @shown.any(it => it.passage_id == step?.passage_id)
  pub live replaced = @shown.filter(it => it.passage_id != step?.passage_id)

  task remember {
    run while @is_up
    restart on step

    current = step else return
    @shown.retain(it => it.passage_id != current.passage_id)
    @shown.push(current)
  }
}
