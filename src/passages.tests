import tasks
import server/scenarios { TestClient, anonymous, kill, start }
import ../share/hours { daily }
import ./account { joined, signed_in }
import ./helpers/as_staff { add_junction, between, set_zone }
import ./main { play }
import ./junctions

with scenarios

// Returns the admin, and a passage between two new junctions that's ready to add.
fn set_up() -> (TestClient, PassageDetails) {
  staff = signed_in("admin")
  details = between(add_junction(staff, "Gate"), add_junction(staff, "Plaza"))
  (staff, details)
}

fn only_passage(staff: TestClient) -> Passage {
  [passage] = staff.send(Server.passages.list()) else panic("there should be one")
  passage
}

test "a passage keeps its details through an edit and a restart, and stays shut" {
  play(() => {
    (staff, details) = set_up()
    set_zone(staff, "UTC")
    id = staff.send(Server.passages.add(details))
    staff.send(Server.passages.set_shut(Seen.of(only_passage(staff)), true))
    edited = PassageDetails { ..details, has_stairs: true, hours: daily("06:00", "22:00") }
    _ = staff.send(Server.passages.update(id, Edit.of(details, edited)))
    kill()
    start([])
    expect only_passage(staff) == Passage { id, details: edited, is_shut: true, revision: 2 }
  })
}

test "each mistake in a passage is explained" {
  play(() => {
    (staff, details) = set_up()
    gate = details.first.junction_id
    expect staff.send(Server.passages.add(between(gate, gate))) fails e
      and e.message == "Choose two different junctions."
    expect staff.send(Server.passages.add(between(gate, "gone"))) fails e
      and e.message == "That junction has been removed."

    no_time = PassageDetails { ..details, hours: daily("06:00", "06:00") }
    expect staff.send(Server.passages.add(no_time)) fails e
      and e.message == "Choose the mall's time zone in Settings first."
    set_zone(staff, "UTC")
    expect staff.send(Server.passages.add(no_time)) fails e
      and e.message == "It can't open and close at the same time."
  })
}

test "of several staff who add the same sign at once, only one succeeds" {
  play(() => {
    simulate(only: [], () => {
      (staff, details) = set_up()
      replies = tasks.map_index(3, _ => staff.post_call(Server.passages.add(details)))
      expect replies.count(reply => reply.status() == 200) == 1
      expect replies.count(reply => reply.contains("has this sign")) == 2
    })
  })
}

test "a late Reopen doesn't undo a newer Shut" {
  play(() => {
    (staff, details) = set_up()
    _ = staff.send(Server.passages.add(details))
    staff.send(Server.passages.set_shut(Seen.of(only_passage(staff)), true))
    late = Server.passages.set_shut(Seen.of(only_passage(staff)), false)
    staff.send(Server.passages.set_shut(Seen.of(only_passage(staff)), false))
    staff.send(Server.passages.set_shut(Seen.of(only_passage(staff)), true))
    expect staff.send(late) fails e and e.code == "changed_elsewhere"
    expect only_passage(staff).is_shut
  })
}

test "a junction can be removed only once its passages have been" {
  play(() => {
    (staff, details) = set_up()
    _ = staff.send(Server.passages.add(details))
    removing = Server.junctions.remove(Seen.of(staff.send(Server.junctions.list())[each(0, 1)]))
    expect staff.send(removing) fails e and e.message == "Remove this junction's passages first."
    staff.send(Server.passages.remove(Seen.of(only_passage(staff))))
    staff.send(removing)
  })
}

test "neither a shopkeeper nor a visitor can change a passage" {
  play(() => {
    (staff, details) = set_up()
    id = staff.send(Server.passages.add(details))
    saved = only_passage(staff)
    quicker = Edit.of(details, PassageDetails { ..details, minutes: 1 })
    for (caller, status) in [(joined("ann"), 403), (anonymous(), 401)] {
      expect caller.post_call(Server.passages.add(details)).status() == status
      expect caller.post_call(Server.passages.update(id, quicker)).status() == status
      expect caller.post_call(Server.passages.set_shut(Seen.of(saved), true)).status() == status
      expect caller.post_call(Server.passages.remove(Seen.of(saved))).status() == status
    }

    expect only_passage(staff) == saved
  })
}
