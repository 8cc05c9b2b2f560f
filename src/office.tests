// Staff and shopkeepers keep the storefronts up to date, through the page.
import test_tabs { css }
import server/scenarios
import ./guide { place }
import ./main { play }
import ./people { invited }
import ./sample { open_sample }
import ./storefronts

with scenarios, test_tabs

test "staff add a storefront for a shopkeeper, move it, and remove it" {
  play(() => {
    (tab, (ann, _)) = (open_sample().open_tab("/storefronts"), invited("ann"))
    tab.click("Add storefront")
    tab.type("Name on the storefront", "Acorn Cafe")
    tab.type("Junction", "Atrium")
    tab.type("Kind", "Food")
    tab.type("Shopkeeper", "ann (ann@example.com)")
    tab.click("Add")
    expect tab.texts(css("tbody td"))[..4] == ["Acorn Cafe", "Food", "Atrium", "ann"]
    expect ann.send(Server.storefronts.mine()).size == 1

    tab.click("Edit Acorn Cafe")
    tab.type("Junction", "Clock Hall")
    tab.type("Shopkeeper", "Nobody")
    tab.click("Save")
    expect place("Acorn Cafe").junction_id == place("Information Desk").junction_id
    expect ann.send(Server.storefronts.mine()).is_empty()

    tab.click("Edit Acorn Cafe")
    tab.click("Remove")
    tab.click("Remove storefront")
    expect tab.count(css("tbody tr")) == 22 and tab.count(css("dialog")) == 0
  })
}
