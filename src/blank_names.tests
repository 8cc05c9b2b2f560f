// Nobody can save a name or a sign that shows nothing.
import calls { Edit }
import test_tabs { css }
import server/scenarios
import ./guide { passage_signed, place }
import ./main { play }
import ./people { invited }
import ./sample { open_sample }
import ./storefronts { StorefrontDetails }

with scenarios

test "the keeper of Mole Books can't give it a name that shows nothing" with test_tabs {
  play(() => {
    (staff, (ann, ann_id)) = (open_sample(), invited("ann"))
    id = place("Mole Books").id
    books =
      staff.send(Server.storefronts.list()).first_where(it => it.id == id) else panic("it's listed")
    kept = StorefrontDetails { ..books.details, keeper_id: ann_id }
    _ = staff.send(Server.storefronts.update(id, Edit.of(books.details, kept)))

    tab = ann.open_tab("/my-storefronts")
    blank = each("\u{3164}", "\u{2800}", "\u{202E}", "\u{0}", "\u{2800} \u{202E}")
    tab.type("Name on the storefront", blank)
    tab.click("Save")
    expect tab.texts(css(".field-error")) == ["Enter a name of up to 60 characters."]
    expect place("Mole Books").id == id

    tab.type("Name on the storefront", "📚")
    tab.click("Save")
    expect place("📚").id == id
  })
}

test "staff can't save a sign that shows nothing" with test_tabs {
  play(() => {
    staff = open_sample()
    gallery = passage_signed(staff, "East Gallery")
    tab = staff.open_tab("/map/passages/{gallery.id}")
    tab.type("Sign seen from {each("Clock Hall", "East Gallery")}", "\u{2800}")
    tab.click("Save")
    expect tab.texts(css(".field-error")) == ["Enter what the sign says, in up to 80 characters."]
    expect passage_signed(staff, "East Gallery") == gallery
  })
}
