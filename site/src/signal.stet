// Judges whether she has a signal, by whether the server answers.
import router
import tab
import ../../src/guide
import ./server_time

// Readings come every two seconds, so after this long with none the connection may have died.
const silence = 4s

// Whether the readings have stopped, and asking again hasn't helped.
pub var is_silent = false

// Keeps reading the server's clock. Each reading sets her time, and shows that she has a signal.
pub view KeepInTouch() {
  var asked_at = Clock.now()
  live told = Server.guide.read_clock(@asked_at)

  // The page asks for her directions at these times, so prompt ones come with a close reading.
  task ask_afresh {
    restart on tab.visible, tab.online, router.url

    @asked_at = Clock.now()
  }

  // The page is slow to notice a dead connection, and she'd miss staff's changes meanwhile.
  task break_silence {
    run while tab.visible
    restart on @told

    await sleep(silence)
    loop {
      Server.refresh()
      await sleep(silence)
      @is_silent = true
    }
  }

  task take_reading {
    restart on @told

    reading = @told else return
    came_at = Clock.now()
    @is_silent = false
    server_time.set_by(reading, came_at)
    if server_time.seems_old(reading, came_at) { @asked_at = came_at }
  }
}
