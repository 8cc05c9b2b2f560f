// Chooses what she goes by: the server's answer, or her last route if she has no signal.
import ../../share/needs { Needs }
import ../../src/guide { Directions, Place }
import ./last_route
import ./server_time
import ./signal { server_answer }

pub helper best_directions(here: Str, destination: Place, needs: Needs) {
  live answer = server_answer(here, destination.id, needs)
  pub live has_no_signal = @answer.has_no_signal
  pub live failure = @answer.failure

  pub live directions: Directions? = if server_time.now is none {
    none  // Nothing could take a sign down in time.
  } else if @has_no_signal and @answer.sent is none | some(:follow(_)) {
    // A sign that she was sent is in her last route too, which may have been rechecked since.
    last_route.directions(here, destination, needs)
  } else {
    @answer.sent
  }

  task update_last_route {
    restart on @answer.sent

    if @answer.sent is some(sent) { last_route.take_answer(sent, here, destination, needs) }
  }
}
