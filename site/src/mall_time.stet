// The time by the server's clock, which all her times go by, since her phone's may be wrong.
import router
import tab
import ../../src/guide { Reading }

const tick = 1s

// A prompt answer takes less than this.
const prompt = 2s

// Readings come every two seconds, so after this long with none the connection may have died.
const silence = 4s

// The server's clock is no further ahead of the phone's than this.
var lead: Duration? = none
var next_tick = Clock.now()

// It's never behind the server's clock, even between ticks. It's none until that has been read.
pub live now: Moment? = @lead.map(it => @next_tick + it)

// Whether the readings have stopped, and asking again hasn't helped.
pub var is_silent = false

// Keeps `now` and `is_silent` going for as long as it's drawn.
pub view KeepTime() {
  var asked_at = Clock.now()
  live told = Server.guide.read_clock(@asked_at)

  task count {
    restart on tab.visible

    loop {
      @next_tick = Clock.now() + tick
      await sleep(tick)
    }
  }

  // The page asks for her directions at these times, so prompt ones come with a close reading.
  task ask_afresh {
    restart on tab.visible, tab.online, router.url

    @asked_at = Clock.now()
  }

  // The page is slow to notice a dead connection, and she'd miss staff's changes meanwhile.
  task break_silence {
    run while tab.visible
    restart on @told

    await sleep(silence)
    loop {
      Server.refresh()
      await sleep(silence)
      @is_silent = true
    }
  }

  // If a reading seems old, either it came slowly or `lead` is too great. Asking again tells which.
  task take_reading {
    restart on @told

    reading = @told else return
    came_at = Clock.now()
    closer = closer_lead(@lead, reading, came_at)
    (@lead, @is_silent) = (closer, false)
    if came_at + closer - reading.server_time >= prompt { @asked_at = came_at }
  }
}

// `came_at` is by the phone's clock.
fn closer_lead(known: Duration?, reading: Reading, came_at: Moment) -> Duration {
  // Whatever the real lead is, this is never less. It's more by at most the time that the answer
  // took, and a slow answer doesn't spoil what's known.
  claim every real: Duration {
    spec read_at = reading.server_time.micros() - real.micros()
    if reading.asked_at.micros() <= read_at <= came_at.micros()
        and (known is not some(it) or it >= real) {
      0 <= result.micros() - real.micros() <= came_at.micros() - reading.asked_at.micros()
        and (known is not some(earlier) or result <= earlier)
    }
  }

  (at_least, at_most) = (reading.server_time - came_at, reading.server_time - reading.asked_at)
  so_far = known else return at_most

  // If the phone's clock has been put back, `asked_at` can't be trusted either.
  if so_far < at_least { at_least + prompt } else { min(so_far, at_most) }
}
