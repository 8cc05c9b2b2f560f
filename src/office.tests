// Staff and shopkeepers keep the storefronts up to date, through the page.
import calls { Edit }
import test_tabs { css, open_tab }
import server/scenarios { becomes_true, wait }
import ./account { sign_in_by_form }
import ./helpers/as_staff { add_shop }
import ./helpers/sample_mall { open_sample, place }
import ./main { play }
import ./people { invited }
import ./storefronts { StorefrontDetails }

with scenarios, test_tabs

test "staff add a storefront for a shopkeeper, move it, and remove it" {
  play(() => {
    (tab, (ann, _)) = (open_sample().open_tab("/storefronts"), invited("ann"))
    tab.click("Add storefront")
    tab.type("Name on the storefront", "Acorn Cafe")
    tab.type("Junction", "Atrium")
    tab.type("Kind", "Food")
    tab.type("Shopkeeper", "ann (ann@example.com)")
    tab.click("Add")
    expect tab.texts(css("tbody td"))[..4] == ["Acorn Cafe", "Food", "Atrium", "ann"]
    expect ann.send(Server.storefronts.mine()).size == 1

    tab.click("Edit Acorn Cafe")
    tab.type("Junction", "Clock Hall")
    tab.type("Shopkeeper", "Nobody")
    tab.click("Save")
    expect place("Acorn Cafe").junction_id == place("Information Desk").junction_id
    expect ann.send(Server.storefronts.mine()).is_empty()

    tab.click("Edit Acorn Cafe")
    tab.click("Remove")
    tab.click("Remove storefront")
    expect tab.count(css("tbody tr")) == 22 and tab.count(css("dialog")) == 0
  })
}

test "staff who enter an exit or a station are told to draw its stairs or shutter as a passage" {
  play(() => {
    tab = open_sample().open_tab("/storefronts")
    advice = "Any stairs or shutter before it must be drawn as a passage."
    tab.click("Edit Central Station")
    expect tab.has_text(css("dialog"), advice)
    tab.click("Cancel")

    tab.click("Add storefront")
    for (kind, is_told) in [
      ("Shop", false), ("Exit", true), ("Toilets", false), ("Station", true),
    ] {
      tab.type("Kind", kind)
      expect tab.has_text(css("dialog"), advice) == is_told
    }
  })
}

test "a shopkeeper signs in and renames their storefront, and a visitor sees the new name" {
  play(() => {
    (staff, (_, ann_id)) = (open_sample(), invited("ann"))
    _ = add_shop(staff, "Acorn Cafe", ann_id)
    (tab, visitor) = (open_tab("/"), open_tab("/", browser: "visitor's"))
    tab.click("Staff and shopkeepers")
    sign_in_by_form(tab, "ann", "a-password")
    expect tab.texts(css("h2")) == ["Acorn Cafe"]
    expect tab.texts(css("nav a")) == ["My storefronts", "Visitors' guide"]

    tab.type("Name on the storefront", "mole books")
    tab.click("Save")
    expect tab.has_text(css(".field-error"), "Another storefront has that name.")
    tab.type("Name on the storefront", " ")
    tab.click("Save")
    expect tab.is_visible("Enter a name of up to 60 characters.")

    tab.type("Name on the storefront", "Oak Cafe")
    tab.type("What it looks like", "Wooden door")
    tab.click("Save")
    expect becomes_true(3s, () => visitor.is_visible("Oak Cafe"))
    expect visitor.is_visible("Wooden door") and not visitor.is_visible("Acorn Cafe")
  })
}

test "a rename that arrives after staff have taken the storefront back is refused" {
  play(() => {
    (staff, (ann, ann_id)) = (open_sample(), invited("ann"))
    id = add_shop(staff, "Acorn Cafe", ann_id)
    tab = ann.open_tab("/my-storefronts")
    tab.type("Name on the storefront", "Oak Cafe")
    tab.set_network(:late_request(2s))
    tab.click("Save")

    details = copy staff.send(Server.storefronts.list())[0].details
    taken_back = StorefrontDetails { ..details, keeper_id: none }
    _ = staff.send(Server.storefronts.update(id, Edit.of(details, taken_back)))
    wait(5s)
    expect tab.has_text(css("body"), "You can change only your own storefronts.")
    expect tab.has_text(css(".empty"), "You have no storefronts yet.")
    expect place("Acorn Cafe").id == id
  })
}
