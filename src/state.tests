// These tests break each rule on purpose. The mutations never do, so nothing else would notice if a
// rule were weakened or removed.

fn junction(name: Name) -> Junction { Junction { name, across: 0, down: 0 } }

fn small_mall() -> State {
  var db = State {}
  db.junctions.insert("gate", junction("Gate"))
  db
}

// Returns whether the rules let this person make this edit to the small mall.
fn is_allowed(user_id: Str, role: Role, make_edit: fn(edit State)) -> Bool {
  before = small_mall()
  var after = copy before, tx = saved_state.fake_tx(user_id, Moment.epoch(), role.rank())
  make_edit(edit after)
  saved_state.run_rules(before, after, edit tx)
  tx.broken_rule is none
}

// Whether staff may make the edit, though neither a shopkeeper nor a visitor may.
fn is_only_for_staff(make_edit: fn(edit State)) -> Bool {
  is_allowed("sam", :staff, make_edit)
    and not is_allowed("ann", :shopkeeper, make_edit)
    and not is_allowed("", :shopkeeper, make_edit)
}

test "only staff can set someone else's name" {
  name = Private<UserName>("bo", "Bo")
  expect is_allowed("bo", :shopkeeper, db => db.names.put("bo", name))
  expect is_only_for_staff(db => db.names.put("bo", name))
}

test "only staff can change junctions" {
  expect is_only_for_staff(db => db.junctions.put("new", junction("New")))
  expect is_only_for_staff(db => db.junctions.put("gate", junction("West Gate")))
  expect is_only_for_staff(db => db.junctions.remove("gate"))
}

test "only staff can change settings" {
  expect is_only_for_staff(db => db.mall.time_zone = "Asia/Tokyo")
}
