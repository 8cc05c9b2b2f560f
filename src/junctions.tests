import server/scenarios { anonymous }
import ./account { joined, signed_in }
import ./helpers/as_staff { add_junction, named }
import ./main { play }

with scenarios

test "staff add, rename and remove junctions, which are listed by name" {
  play(() => {
    staff = signed_in("admin")
    (_, gate) = (add_junction(staff, "Plaza"), add_junction(staff, "West Gate"))
    _ = staff.send(Server.junctions.update(gate, Edit.of(named("West Gate"), named("Gate"))))
    listed = staff.send(Server.junctions.list())
    expect listed.map(it => Text(it.details.name)) == ["Gate", "Plaza"]

    staff.send(Server.junctions.remove(Seen.of(listed[0])))
    expect staff.send(Server.junctions.list()) == [listed[1]]
  })
}

test "two junctions can't have the same name, however it's spelled" {
  play(() => {
    staff = signed_in("admin")
    _ = add_junction(staff, "West Gate")
    expect add_junction(staff, " west  GATE") fails e
      and e.message == "Another junction has that name."
  })
}

test "neither a shopkeeper nor a visitor can add a junction" {
  play(() => {
    expect add_junction(joined("ann"), "Gate") fails e and e.kind is :forbidden
    expect add_junction(anonymous(), "Gate") fails e and e.kind is :signed_out
  })
}
