// Nobody can save a name or a sign that shows nothing.
import calls { Edit }
import test_tabs { css }
import server/backend { fake_user }
import server/saved_state
import server/scenarios
import ./account { signed_in }
import ./helpers/as_staff { add_junction, add_shop, between, named, renaming }
import ./helpers/sample_mall { open_sample, passage_signed, place }
import ./main { play }
import ./mall { Settings }
import ./people { invited }
import ./state { State }
import ./storefronts { Front, StorefrontDetails }
import ./junctions
import ./passages

with scenarios

test "the keeper of Mole Books can't give it a name that shows nothing" with test_tabs {
  play(() => {
    (staff, (ann, ann_id)) = (open_sample(), invited("ann"))
    id = place("Mole Books").id
    books =
      staff.send(Server.storefronts.list()).first_where(it => it.id == id) else panic("it's listed")
    kept = StorefrontDetails { ..books.details, keeper_id: ann_id }
    _ = staff.send(Server.storefronts.update(id, Edit.of(books.details, kept)))

    tab = ann.open_tab("/my-storefronts")
    blank = each("\u{3164}", "\u{2800}", "\u{202E}", "\u{0}", "\u{2800} \u{202E}")
    tab.type("Name on the storefront", blank)
    tab.click("Save")
    expect tab.texts(css(".field-error")) == ["Enter a name of up to 60 characters."]
    expect place("Mole Books").id == id

    tab.type("Name on the storefront", "📚")
    tab.click("Save")
    expect place("📚").id == id
  })
}

test "staff can't save a sign that shows nothing" with test_tabs {
  play(() => {
    staff = open_sample()
    gallery = passage_signed(staff, "East Gallery")
    tab = staff.open_tab("/map/passages/{gallery.id}")
    tab.type("Sign seen from {each("Clock Hall", "East Gallery")}", "\u{2800}")
    tab.click("Save")
    expect tab.texts(css(".field-error")) == ["Enter what the sign says, in up to 80 characters."]
    expect passage_signed(staff, "East Gallery") == gallery
  })
}

test "staff can't invite someone under a name that shows nothing" with test_tabs {
  play(() => {
    tab = signed_in("admin").open_tab("/people")
    tab.type("Their name", "\u{3164}")
    tab.type("Their email", "ann@example.com")
    tab.click("Invite")
    expect tab.texts(css(".field-error")) == ["Enter a name of up to 100 characters."]
  })
}

test "each call that saves a name or a sign refuses a blank one as it would an empty one" {
  play(() => {
    (staff, blank) = (signed_in("admin"), each("\u{3164}", "\u{2800}", "\u{202E}", "\u{0}"))
    (gate, plaza) = (add_junction(staff, "Gate"), add_junction(staff, "Plaza"))
    shop_id = add_shop(staff, "Books", none)
    shop = copy staff.send(Server.storefronts.list())[0].details
    nameless = StorefrontDetails { ..shop, name: blank }
    settings = staff.send(Server.mall.settings())
    replies = [
      staff.post_call(Server.junctions.add(named(blank))),
      staff.post_call(Server.junctions.update(gate, Edit.of(named("Gate"), named(blank)))),
      staff.post_call(Server.storefronts.add(nameless)),
      staff.post_call(Server.storefronts.update(shop_id, Edit.of(shop, nameless))),
      staff.post_call(renaming(shop_id, "Books", blank)),
      staff.post_call(Server.mall.update(Edit.of(settings, Settings {
        name: blank,
        time_zone: "UTC",
      }))),
    ]
    for reply in replies {
      expect reply.contains("Enter a name of up to 60 characters.")
    }

    passage = between(gate, plaza)
    var unsigned = copy passage
    if each(true, false) { unsigned.first.sign = blank } else { unsigned.second.sign = blank }
    no_sign = "Enter what the sign says, in up to 80 characters."
    expect staff.send(Server.passages.add(unsigned)) fails e and e.message == no_sign
    id = staff.send(Server.passages.add(passage))
    expect staff.send(Server.passages.update(id, Edit.of(passage, unsigned))) fails e
      and e.message == no_sign
  })
}

test "a shop that was saved with a blank name can be renamed, or changed in some other way" {
  var before = State {}
  before.junctions.insert("gate", state.Junction { name: "\u{2800}", across: 0, down: 0 })
  front = Front { name: "\u{3164}", looks: "" }
  before.storefronts.insert("anns", state.Storefront {
    name: front.name,
    looks: "",
    kind: :shop,
    junction_id: "gate",
    keeper_id: "ann",
  })

  var after = copy before, tx = saved_state.fake_tx("ann", Moment.epoch(), 0)
  edited = each(Front { ..front, name: "Books" }, Front { ..front, looks: "Green door" })
  _ = storefronts.update_front(fake_user("ann"), edit after, "anns", Edit.of(front, edited))
  saved_state.run_rules(before, after, edit tx)
  expect tx.broken_rule is none and after.storefronts.get("anns")?.name == edited.name
}
