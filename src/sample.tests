import server/scenarios { TestClient }
import ./account { joined, signed_in }
import ./main { play }
import ./junctions
import ./passages
import ./storefronts

with scenarios

// Loads the sample, with its clocks on UTC, and returns the admin. A scene starts at 09:00.
pub fn open_sample() -> TestClient {
  staff = signed_in("admin")
  staff.send(Server.sample.load("UTC"))
  staff
}

test "only staff can load the sample, and only into an empty map" {
  play(() => {
    expect joined("ann").send(Server.sample.load("UTC")) fails e and e.kind is :forbidden
    staff = open_sample()
    expect staff.send(Server.sample.load("UTC")) fails e
      and e.message == "The sample only goes into an empty map."
    expect staff.send(Server.junctions.list()).size == 12
    expect staff.send(Server.passages.list()).size == 16
    expect staff.send(Server.storefronts.list()).size == 22
  })
}
