// Staff use the map.
import test_tabs { BrowserTab, css }
import server/scenarios
import ./account { joined, signed_in }
import ./main { play }
import ./sample { open_sample }

with scenarios, test_tabs

fn drawn(tab: BrowserTab, selector: Str) -> List<Text> { tab.texts(css("{selector} text")) }

test "staff place a junction by clicking the map, move it and remove it" {
  play(() => {
    tab = signed_in("admin").open_tab("/office")
    tab.click("Add the first junction")
    tab.type("Name", "West Gate")
    tab.click(css(".floor"))
    expect (tab.value("Across"), tab.value("Down")) == ("50", "35")
    tab.click("Add to the map")
    expect drawn(tab, ".junction.selected") == ["West Gate"]

    tab.type("Across", "101")
    tab.click("Save")
    expect tab.is_visible("Enter a number from 0 to 100.")
    tab.type("Across", "20")
    tab.click("Save")
    dot = css(".junction circle")
    expect tab.attribute(dot, "cx") == "20" and tab.attribute(dot, "cy") == "35"

    tab.click("Remove")
    tab.click("Remove junction")
    expect tab.is_visible("Start your map")
  })
}

test "the map shows which passages have stairs, and which are closed at the moment" {
  play(() => {
    tab = signed_in("admin").open_tab("/map")
    tab.click("Load a sample mall")
    expect tab.count(css(".junction")) == 12 and tab.count(css(".passage")) == 16
    expect drawn(tab, ".passage.stairs") == ["2", "1", "1"]
    expect tab.attribute(css(".passage.closed a"), "aria-label") == "West Arcade to Lantern Alley"
  })
}

test "a shopkeeper isn't shown the staff's map" {
  play(() => {
    _ = open_sample()
    tab = joined("ann").open_tab("/map")
    expect tab.count(css(".junction")) == 0 and tab.is_visible("Go to the visitors' guide")
  })
}
