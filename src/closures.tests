// These call the server as the staff's page would. A scene starts on 1 March 2027, at 09:00.
import tasks
import server/scenarios { TestClient, anonymous, kill, start }
import ./account { joined, signed_in }
import ./helpers/as_staff { add_junction, between, closing, plan, set_zone }
import ./helpers/sample_mall { gallery, garden, lift, open_sample, passage_signed }
import ./helpers/times { wait_until_date, wall }
import ./main { play }
import ./passages

with scenarios

fn listed(staff: TestClient) -> List<Closure> { staff.send(Server.closures.list()) }

test "closures are listed earliest start first, through an edit and a restart, until they end" {
  play(() => {
    staff = open_sample()
    next_week = plan(staff, [lift], "03-08T07:00", "03-08T08:00")
    today = plan(staff, [lift, garden], "14:00", "16:00")
    begun = plan(staff, [gallery], "08:00", "03-09T00:00")
    expect listed(staff) == [begun, today, next_week]

    details = ClosureDetails { ..today.details, starts: wall("07:00"), reason: "New cables" }
    _ = staff.send(Server.closures.update(today.id, Edit.of(today.details, details)))
    staff.send(Server.closures.cancel(Seen.of(next_week)))
    kill()
    start([])
    wait_until_date("03-01T15:59")
    expect listed(staff) == [Closure { ..today, details }, begun]
    wait_until_date("03-01T16:00")
    expect listed(staff) == [begun]
  })
}

test "a closure reads the same in another time zone, even if it had ended in the first" {
  play(() => {
    staff = open_sample()
    today = plan(staff, [lift], "14:00", "16:00")
    wait_until_date("03-01T17:00")
    tomorrow = plan(staff, [lift], "03-02T14:00", "03-02T16:00")
    expect listed(staff) == [tomorrow]
    set_zone(staff, "America/Toronto")
    expect listed(staff) == [today, tomorrow]
  })
}

test "only closures that ended days ago are forgotten" {
  var db = State {}
  for ends in ["03-01T10:00", "03-03T10:00", "03-09T10:00"] {
    ClosureDetails { passage_ids, starts, reason, .. } = closing(["lift"], "08:00", ends)
    saved = state.Closure {
      passage_ids,
      starts,
      ends: wall(ends),
      reason: Private("staff", reason),
    }

    db.closures.insert(ends, saved)
  }

  forget_old(edit db, MallClock("UTC", mall_clock.utc("2027-03-04T12:00")))
  expect db.closures.all().keys() == ["03-03T10:00", "03-09T10:00"]
}

test "each mistake in a closure is explained" {
  play(() => {
    staff = signed_in("admin")
    passage = between(add_junction(staff, "Gate"), add_junction(staff, "Plaza"))
    id = staff.send(Server.passages.add(passage))
    good = closing([id], "14:00", "16:00")
    expect staff.send(Server.closures.add(good)) fails e
      and e.message == "Choose the mall's time zone in Settings first."

    set_zone(staff, "America/Toronto")  // It's 04:00 there.
    saved_id = staff.send(Server.closures.add(good))
    for (bad, message) in [
      (closing([id], "14:00", "14:00"), "It has to end after it starts."),
      (closing([id], "11-07T01:45", "11-07T01:15"), "It has to end after it starts."),
      (closing([id], "03:00", "04:00"), "That time has passed in the mall."),
      (closing([id, id], "14:00", "16:00"), "Choose each passage once."),
      (closing([id, "gone"], "14:00", "16:00"), "One of those passages has been removed."),
    ] {
      expect staff.send(Server.closures.add(bad)) fails e and e.message == message
      expect staff.send(Server.closures.update(saved_id, Edit.of(good, bad))) fails e
        and e.message == message
    }

    _ = staff.send(Server.closures.add(closing([id], "03:00", "04:01")))
  })
}

test "a reason has to show something, in up to 80 characters" {
  expect Reason.of(each("", " ", "\u{3164}", "é".repeat(81))) is none
  expect Reason.of("é".repeat(80)) is not none
}

test "neither a shopkeeper nor a visitor can list, add, edit or cancel closures" {
  play(() => {
    staff = open_sample()
    saved = plan(staff, [lift], "14:00", "16:00")
    shorter = Edit.of(saved.details, ClosureDetails { ..saved.details, ends: wall("15:00") })
    for (caller, status) in [(joined("ann"), 403), (anonymous(), 401)] {
      expect caller.post_call(Server.closures.list()).status() == status
      expect caller.post_call(Server.closures.add(saved.details)).status() == status
      expect caller.post_call(Server.closures.update(saved.id, shorter)).status() == status
      expect caller.post_call(Server.closures.cancel(Seen.of(saved))).status() == status
    }

    expect listed(staff) == [saved]
  })
}

test "removing a passage takes it out of its closures, and emptying the map leaves none" {
  play(() => {
    staff = open_sample()
    both = plan(staff, [lift, garden], "14:00", "16:00")
    other = plan(staff, [gallery], "15:00", "16:00")
    staff.send(Server.passages.remove(Seen.of(passage_signed(staff, lift))))
    details = closing([passage_signed(staff, garden).id], "14:00", "16:00")
    expect listed(staff) == [Closure { ..both, details }, other]
    staff.send(Server.passages.remove(Seen.of(passage_signed(staff, garden))))
    expect listed(staff) == [other]
    staff.send(Server.mall.empty_map("Central Underground"))
    expect listed(staff).is_empty()
  })
}

test "of staff who extend and cancel a closure at once, only one succeeds" {
  play(() => {
    simulate(only: [], () => {
      staff = open_sample()
      saved = plan(staff, [lift], "14:00", "16:00")
      details = ClosureDetails { ..saved.details, ends: wall("18:00") }
      replies = tasks.map_index(2, i => {
        if i == 0 {
          return staff.post_call(Server.closures.cancel(Seen.of(saved)))
        }

        staff.post_call(Server.closures.update(saved.id, Edit.of(saved.details, details)))
      })

      expect replies.count(reply => reply.status() < 300) == 1
      expect listed(staff).map(it => it.details).all(it => it == details)
      expect listed(staff).is_empty() == (replies[0].status() < 300)
    })
  })
}
