// Changes that staff make, sent as their page would send them.
import calls { Edit, Seen }
import server/scenarios { TestClient }
import ../../share/hours { Week }
import ../../share/names { Name }
import ../closures { Closure, ClosureDetails }
import ../junctions { JunctionDetails }
import ../mall { Settings }
import ../passages { EndDetails, PassageDetails }
import ../state { PassageIds }
import ../storefronts { Front, StorefrontDetails }
import ./sample_mall { passage_signed }
import ./times { wall }

pub fn set_zone(staff: TestClient, time_zone: Text?) {
  saved = staff.send(Server.mall.settings())
  _ = staff.send(Server.mall.update(Edit.of(saved, Settings { ..saved, time_zone })))
}

// ## Junctions and storefronts

pub fn named(name: Name) -> JunctionDetails { JunctionDetails { name, across: 10, down: 10 } }

pub fn add_junction(staff: TestClient, name: Name) -> Text {
  staff.send(Server.junctions.add(named(name)))
}

// Adds a shop at a junction of its own, and returns the shop's id.
pub fn add_shop(staff: TestClient, name: Name, keeper_id: Text?) -> Text {
  junction_id = add_junction(staff, "{name} Corner")
  details = StorefrontDetails { name, looks: "", kind: :shop, junction_id, keeper_id }
  staff.send(Server.storefronts.add(details))
}

pub fn renaming(id: Str, old_name: Name, new_name: Name) -> calls.ExportCall<Front> {
  change = Edit.of(Front { name: old_name, looks: "" }, Front { name: new_name, looks: "" })
  Server.storefronts.update_front(id, change)
}

pub fn edit_storefront(
  staff: TestClient,
  name: Str,
  change: fn(StorefrontDetails) -> StorefrontDetails,
) {
  listed = staff.send(Server.storefronts.list())
  saved = listed.first_where(it => it.details.name == name) else panic("no such storefront")
  _ = staff.send(Server.storefronts.update(saved.id, Edit.of(saved.details, change(saved.details))))
}

// ## Passages, each found by its first sign

pub fn between(first_id: Str, second_id: Str) -> PassageDetails {
  PassageDetails {
    first: EndDetails { junction_id: first_id, sign: "East" },
    second: EndDetails { junction_id: second_id, sign: "West" },
    minutes: 3,
    has_stairs: false,
    hours: :always_open,
  }
}

pub fn edit_passage(staff: TestClient, sign: Str, change: fn(PassageDetails) -> PassageDetails) {
  passage = passage_signed(staff, sign)
  edited = change(passage.details)
  _ = staff.send(Server.passages.update(passage.id, Edit.of(passage.details, edited)))
}

pub fn add_stairs(staff: TestClient, sign: Str) {
  edit_passage(staff, sign, it => PassageDetails { ..it, has_stairs: true })
}

pub fn set_week(staff: TestClient, sign: Str, hours: Week) {
  edit_passage(staff, sign, it => PassageDetails { ..it, hours })
}

pub fn shut(staff: TestClient, sign: Str) {
  staff.send(Server.passages.set_shut(Seen.of(passage_signed(staff, sign)), true))
}

pub fn reopen(staff: TestClient, sign: Str) {
  staff.send(Server.passages.set_shut(Seen.of(passage_signed(staff, sign)), false))
}

// ## Closures

pub fn closing(passage_ids: List<Text>, starts: Str, ends: Str) -> ClosureDetails {
  ClosureDetails {
    passage_ids: PassageIds.of(passage_ids) else panic("it needs a passage"),
    starts: wall(starts),
    ends: wall(ends),
    reason: "Lift inspection",
  }
}

pub fn plan(staff: TestClient, signs: [Str], starts: Str, ends: Str) -> Closure {
  details = closing(signs.map(sign => passage_signed(staff, sign).id), starts, ends)
  Closure { id: staff.send(Server.closures.add(details)), details }
}
