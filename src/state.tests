// These tests break each rule on purpose. The mutations never do, so nothing else would notice if a
// rule were weakened or removed.
import ../share/hours { daily, open_between }
import ./helpers/times { wall }

fn junction(name: Name) -> Junction { Junction { name, across: 0, down: 0 } }

fn passage(first_id: Str, second_id: Str) -> Passage {
  Passage {
    first: End { junction_id: first_id, sign: "To {second_id}" },
    second: End { junction_id: second_id, sign: "To {first_id}" },
    minutes: 2,
    has_stairs: true,
    hours: :always_open,
  }
}

fn shop(name: Name, keeper_id: Text?) -> Storefront {
  Storefront { name, looks: "", kind: :shop, junction_id: "arcade", keeper_id }
}

fn closure(passage_ids: PassageIds) -> Closure {
  Closure {
    passage_ids,
    starts: wall("14:00"),
    ends: wall("16:00"),
    reason: Private("staff", "Works"),
  }
}

// Steps and a lift join the gate to the plaza, and the lift has a closure. The shops are in the
// arcade, and the yard is unused.
fn small_mall() -> State {
  var db = State {}
  for id in ["gate", "plaza", "arcade", "yard"] { db.junctions.insert(id, junction(id)) }
  db.passages.insert("steps", passage("gate", "plaza"))
  var lift = passage("gate", "plaza")
  (lift.first.sign, lift.second.sign) = ("Lift", "Lift")
  db.passages.insert("lift", lift)
  db.closures.insert("works", closure(["lift"]))
  db.storefronts.insert("anns", shop("Bakery", "ann"))
  db.storefronts.insert("bos", shop("Books", "bo"))
  db.storefronts.insert("unkept", shop("Lockers", none))
  db
}

// Returns whether the rules let this person make this edit to the small mall.
fn is_allowed(user_id: Str, role: Role, make_edit: fn(edit State)) -> Bool {
  before = small_mall()
  var after = copy before, tx = saved_state.fake_tx(user_id, Moment.epoch(), role.rank())
  make_edit(edit after)
  saved_state.run_rules(before, after, edit tx)
  tx.broken_rule is none
}

// Whether staff may make the edit, though neither a shopkeeper nor a visitor may.
fn is_only_for_staff(make_edit: fn(edit State)) -> Bool {
  is_allowed("sam", :staff, make_edit)
    and not is_allowed("ann", :shopkeeper, make_edit)
    and not is_allowed("", :shopkeeper, make_edit)
}

test "only staff can set someone else's name" {
  name = Private<UserName>("bo", "Bo")
  expect is_allowed("bo", :shopkeeper, db => db.names.put("bo", name))
  expect is_only_for_staff(db => db.names.put("bo", name))
}

test "only staff can change junctions" {
  expect is_only_for_staff(db => db.junctions.put("new", junction("New")))
  expect is_only_for_staff(db => db.junctions.put("gate", junction("West Gate")))
  expect is_only_for_staff(db => db.junctions.remove("yard"))
}

test "only staff can change settings" {
  expect is_only_for_staff(db => db.mall.time_zone = "Asia/Tokyo")
}

test "only staff can change passages" {
  expect is_only_for_staff(db => db.passages.put("new", passage("gate", "yard")))
  expect is_only_for_staff(db => _ = db.passages.update("steps", it => it.has_stairs = false))
  expect is_only_for_staff(db => {
    _ = db.passages.update("steps", it => it.hours = daily("06:00", "22:00"))
  })

  expect is_only_for_staff(db => db.passages.remove("steps"))
}

test "only staff can change closures" {
  expect is_only_for_staff(db => db.closures.put(each("new", "works"), closure(["steps"])))
  expect is_only_for_staff(db => db.closures.remove("works"))
}

test "a closure's passages exist" {
  expect not is_allowed("sam", :staff, db => db.closures.put("new", closure(["steps", "gone"])))
  expect not is_allowed("sam", :staff, db => db.passages.remove("lift"))
}

test "a passage's junctions exist" {
  expect not is_allowed("sam", :staff, db => db.passages.put("new", passage("gate", "gone")))
  expect not is_allowed("sam", :staff, db => db.passages.put("new", passage("gone", "gate")))
  expect not is_allowed("sam", :staff, db => db.junctions.remove(each("gate", "plaza")))
}

test "shopkeepers can change only the name and looks of their own storefronts" {
  own = Storefront { ..shop("Crumbs", "ann"), looks: "Red awning" }
  expect is_allowed("ann", :shopkeeper, db => db.storefronts.put("anns", own))
  expect is_only_for_staff(db => db.storefronts.put("bos", shop("Crumbs", "bo")))
  expect is_only_for_staff(db => db.storefronts.put("unkept", shop("Crumbs", none)))
  expect is_only_for_staff(db => db.storefronts.put(each("bos", "unkept", "new"), own))
  expect is_only_for_staff(db => db.storefronts.remove("anns"))

  overreach = each(
    Storefront { ..own, junction_id: "gate" },
    Storefront { ..own, keeper_id: "bo" },
    Storefront { ..own, kind: :exit },
  )
  expect is_only_for_staff(db => db.storefronts.put("anns", overreach))
}

test "a storefront's junction exists" {
  nowhere = Storefront { ..shop("Crumbs", none), junction_id: "gone" }
  expect not is_allowed("sam", :staff, db => db.storefronts.put("new", nowhere))
  expect not is_allowed("sam", :staff, db => db.junctions.remove("arcade"))
}

test "a new name or sign shows something" {
  (name, shows) = each(("\u{3164}", false), ("\u{3164}Quay", true))
  expect is_allowed("sam", :staff, db => db.mall.name = name) == shows
  expect is_allowed("sam", :staff, db => db.junctions.put("new", junction(name))) == shows
  expect is_allowed("sam", :staff, db => db.storefronts.put("anns", shop(name, "ann"))) == shows
  expect is_allowed(
    "sam",
    :staff,
    db => _ = db.passages.update("steps", it => it.first.sign = name),
  ) == shows
  expect is_allowed(
    "sam",
    :staff,
    db => _ = db.passages.update("steps", it => it.second.sign = name),
  ) == shows
}

test "a passage that was saved before it could have a week keeps its hours" {
  (hours, week) = each<(Hours?, Week)>(
    (none, :always_open),
    (open_between("05:00", "00:30"), daily("05:00", "00:30")),
  )
  kept = Passage { ..passage("gate", "plaza"), hours: week, is_shut: true, revision: 7 }
  Passage { first, second, minutes, has_stairs, is_shut, revision, .. } = kept
  expect Passage.upgrade(PassageV1 { first, second, minutes, has_stairs, hours, is_shut, revision })
    == kept
}
