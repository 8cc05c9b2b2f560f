// The time by the server's clock, which all her times go by, since her phone's may be wrong.
// signal.stet brings it readings of that clock.
import tab
import ../../src/guide { Reading }

const tick = 1s

// A prompt answer takes less than this.
const prompt = 2s

// The server's clock is no further ahead of the phone's than this.
var lead: Duration? = none
var next_tick = Clock.now()

// It's never behind the server's clock, even between ticks. It's none until that has been read.
pub live now: Moment? = @lead.map(it => @next_tick + it)

// Keeps `now` going for as long as it's drawn.
pub view KeepTime() {
  task count {
    restart on tab.visible

    loop {
      @next_tick = Clock.now() + tick
      await sleep(tick)
    }
  }
}

// Here and below, `came_at` is by the phone's clock.
pub fn set_by(reading: Reading, came_at: Moment) { @lead = closer_lead(@lead, reading, came_at) }

// If it does, either it came slowly or `lead` is too great. Asking again tells which.
pub fn seems_old(reading: Reading, came_at: Moment) -> Bool {
  @lead is some(it) and came_at + it - reading.server_time >= prompt
}

fn closer_lead(known: Duration?, reading: Reading, came_at: Moment) -> Duration {
  // Whatever the real lead is, this is never less. It's more by at most the time that the answer
  // took, and a slow answer doesn't spoil what's known.
  claim every real: Duration {
    spec read_at = reading.server_time.micros() - real.micros()
    if reading.asked_at.micros() <= read_at <= came_at.micros()
        and (known is not some(it) or it >= real) {
      0 <= result.micros() - real.micros() <= came_at.micros() - reading.asked_at.micros()
        and (known is not some(earlier) or result <= earlier)
    }
  }

  (at_least, at_most) = (reading.server_time - came_at, reading.server_time - reading.asked_at)
  so_far = known else return at_most

  // If the phone's clock has been put back, `asked_at` can't be trusted either.
  if so_far < at_least { at_least + prompt } else { min(so_far, at_most) }
}
