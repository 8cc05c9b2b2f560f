import server/scenarios
import ./account { joined }
import ./helpers/sample_mall { open_sample }
import ./main { play }
import ./junctions
import ./passages
import ./storefronts

with scenarios

test "only staff can load the sample, and only into an empty map" {
  play(() => {
    expect joined("ann").send(Server.sample.load("UTC")) fails e and e.kind is :forbidden
    staff = open_sample()
    expect staff.send(Server.sample.load("UTC")) fails e
      and e.message == "The sample only goes into an empty map."
    expect staff.send(Server.junctions.list()).size == 12
    expect staff.send(Server.passages.list()).size == 16
    expect staff.send(Server.storefronts.list()).size == 22
  })
}
