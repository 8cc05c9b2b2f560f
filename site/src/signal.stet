// Judges whether she has a signal, by whether the server answers.
import router
import tab
import ../../share/needs { Needs }
import ../../src/guide
import ./server_time

// ## On any of her screens

// Readings come every two seconds, so after this long with none the connection may have died.
const silence = 4s

// Whether the readings have stopped, and asking again hasn't helped.
pub var is_silent = false

// Keeps reading the server's clock. Each reading sets her time, and shows that she has a signal.
pub view KeepInTouch() {
  var asked_at = Clock.now()
  live told = Server.guide.read_clock(@asked_at)

  // The page asks for her directions at these times, so prompt ones come with a close reading.
  task ask_afresh {
    restart on tab.visible, tab.online, router.url

    @asked_at = Clock.now()
  }

  // The page is slow to notice a dead connection, and she'd miss staff's changes meanwhile.
  task break_silence {
    run while tab.visible
    restart on @told

    await sleep(silence)
    loop {
      Server.refresh()
      await sleep(silence)
      @is_silent = true
    }
  }

  task take_reading {
    restart on @told

    reading = @told else return
    came_at = Clock.now()
    @is_silent = false
    server_time.set_by(reading, came_at)
    if server_time.seems_old(reading, came_at) { @asked_at = came_at }
  }
}

// ## At a junction

// She waits for an answer for three seconds, less the time that it takes to draw a sign.
const patience = 3s - 50ms

// Asks the server for her directions, and says when she should stop waiting for them.
pub helper server_answer(here: Str, destination_id: Str, needs: Needs) {
  // This isn't awaited, so that an answer for other needs is never left on the screen.
  pub live sent = Server.guide.directions(here, destination_id, needs)
  pub live failure = @sent.failure

  var has_waited = false
  live is_answered = @sent is not none and server_time.now is not none and not @is_silent

  pub live has_no_signal =
    @has_waited and not @is_answered and @failure?.kind is none | some(:unreachable)

  task wait_for_answer {
    restart on @sent

    @has_waited = false
    await sleep(patience)
    @has_waited = true
  }
}
