// Staff use the map.
import calls { Seen }
import test_tabs { BrowserTab, css }
import server/scenarios { becomes_true, wait }
import ../share/hours { daily }
import ./helpers/as_staff { add_stairs, shut }
import ./helpers/sample_mall { open_sample, passage_signed, place }
import ./passages { PassageDetails }
import ./account { joined, signed_in }
import ./main { play }
import ./storefronts

with scenarios, test_tabs

fn drawn(tab: BrowserTab, selector: Str) -> List<Text> { tab.texts(css("{selector} text")) }

test "staff place a junction by clicking the map, move it and remove it" {
  play(() => {
    tab = signed_in("admin").open_tab("/office")
    tab.click("Add the first junction")
    tab.type("Name", "West Gate")
    tab.click(css(".floor"))
    expect (tab.value("Across"), tab.value("Down")) == ("50", "35")
    tab.click("Add to the map")
    expect drawn(tab, ".junction.selected") == ["West Gate"]

    tab.type("Across", "101")
    tab.click("Save")
    expect tab.is_visible("Enter a number from 0 to 100.")
    tab.type("Across", "20")
    tab.click("Save")
    dot = css(".junction circle")
    expect tab.attribute(dot, "cx") == "20" and tab.attribute(dot, "cy") == "35"

    tab.click("Remove")
    tab.click("Remove junction")
    expect tab.is_visible("Start your map")
  })
}

test "the map shows which passages have stairs, and which are closed at the moment" {
  play(() => {
    tab = signed_in("admin").open_tab("/map")
    tab.click("Load a sample mall")
    expect tab.count(css(".junction")) == 12 and tab.count(css(".passage")) == 16
    expect drawn(tab, ".passage.stairs") == ["2", "1", "1"]
    expect tab.attribute(css(".passage.closed a"), "aria-label") == "West Arcade to Lantern Alley"
  })
}

test "a shopkeeper isn't shown the staff's map" {
  play(() => {
    _ = open_sample()
    tab = joined("ann").open_tab("/map")
    expect tab.count(css(".junction")) == 0 and tab.is_visible("Go to the visitors' guide")
  })
}

// ## Passages

fn fill_in_shortcut(tab: BrowserTab) {
  tab.type("From", "Clock Hall")
  tab.type("Sign seen from Clock Hall", "Shortcut")
  tab.type("To", "Atrium")
  tab.type("Sign seen from Atrium", "To the clock")
  tab.type("Walking minutes", "7")
}

test "staff enter a passage, with a sign for each end, its stairs and its hours" {
  play(() => {
    staff = open_sample()
    tab = staff.open_tab("/map/new-passage")
    fill_in_shortcut(tab)
    tab.click("Has stairs or an escalator")
    tab.click("The same every day")
    tab.type("Opens at", "10:00")
    tab.type("Closes at", "01:30")
    tab.type("Sign seen from Atrium", "fountain plaza")
    tab.click("Add to the map")
    expect tab.has_text(css(".field-error"), "Another passage from that junction has this sign.")

    tab.type("Sign seen from Atrium", "To the clock")
    tab.click("Add to the map")
    expect tab.is_visible("Clock Hall – Atrium")
      and tab.texts(css("aside .status")) == ["Closed now"]
    saved = passage_signed(staff, "Shortcut").details
    expect (saved.second.sign, saved.minutes, saved.has_stairs) == ("To the clock", 7, true)
    expect saved.hours == daily("10:00", "01:30")

    tab.click("Always open")
    tab.click("Save")
    expect passage_signed(staff, "Shortcut").details.hours is :always_open
    tab.click("Remove")
    tab.click("Remove passage")
    expect tab.count(css(".passage")) == 16
  })
}

test "a passage is added once, whatever the network does" {
  play(() => {
    staff = open_sample()
    tab = staff.open_tab("/map/new-passage")
    fill_in_shortcut(tab)
    tab.set_network(each(:lost_request(1), :lost_reply(1)))
    tab.click("Add to the map")
    expect becomes_true(20s, () => tab.is_visible("Clock Hall – Atrium"))
    expect staff.send(Server.passages.list()).size == 17
  })
}

test "a form that was already open doesn't erase the stairs that a colleague has entered" {
  play(() => {
    staff = open_sample()
    lift = passage_signed(staff, "Lift to B2 Cinema")
    tab = staff.open_tab("/map/passages/{lift.id}")
    tab.type("Walking minutes", "5")
    add_stairs(staff, "Lift to B2 Cinema")
    wait(2s)
    tab.click("Save")  // This press is stopped, to show the colleague's change.
    tab.click("Save")
    expect passage_signed(staff, "Lift to B2 Cinema").details
      == PassageDetails { ..lift.details, has_stairs: true, minutes: 5 }
  })
}

test "the table lists each passage's details, and shuts and reopens one" {
  play(() => {
    tab = open_sample().open_tab("/passages")
    expect tab.count(css("tbody tr")) == 16
    tab.type(css("input[type=search]"), "eats")
    wait(1s)
    expect tab.texts(css(".cell-title")) == ["West Arcade – Lantern Alley"]
    expect tab.texts(css(".cell-detail")) == ["“Lantern Alley Eats”, and back “West Arcade”"]
    expect tab.texts(css("tbody td"))[1..]
      == ["2", "Step-free", "11:00–23:30", "Closed now", "Shut now"]
    tab.click("Shut now")
    expect tab.texts(css("tbody .status")) == ["Shut by staff"]
    wait(1s)
    tab.click("Reopen")
    expect tab.texts(css("tbody .status")) == ["Closed now"]
  })
}

// ## What's at a junction, and what needs attention

test "a junction lists the signs seen from it, and starts a passage or a storefront there" {
  play(() => {
    tab = open_sample().open_tab("/map")
    tab.click(css(".junction text", text: "Lantern Alley"))
    expect tab.texts(css(".signs a")) == ["West Arcade", "Down to Market"]
    expect tab.texts(css(".signs small"))
      == ["2 min to West Arcade", "2 min to Market Corner, by stairs"]

    tab.click("Add a storefront here")
    tab.type("Name on the storefront", "Acorn Cafe")
    tab.click("Add")
    expect tab.texts(css(".storefronts li")) == ["Acorn Cafe", "Dumpling House", "Ramen Tanuki"]
    expect place("Acorn Cafe").junction_id == place("Ramen Tanuki").junction_id

    tab.click("Add a passage from here")
    expect tab.is_visible("Sign seen from Lantern Alley")
  })
}

test "staff are warned of junctions that are cut off, need stairs, or have no storefront" {
  play(() => {
    staff = open_sample()
    tab = staff.open_tab("/map")
    expect tab.texts(css(".counts dd")) == ["12", "16", "22"]
    expect tab.has_text(css("aside"), "Every junction has a storefront")

    shut(staff, "East Gallery")
    shut(staff, "Shops & Clock Hall")
    tea_room =
      staff.send(Server.storefronts.list()).first_where(it => it.details.name == "Fern Tea Room")
    staff.send(Server.storefronts.remove(Seen.of(tea_room else panic("the sample has it"))))
    wait(2s)
    expect tab.texts(css(".findings a")) == ["Station Gate", "East Gallery", "Sunken Garden"]
    expect tab.texts(css(".findings small")) == [
      "Cut off from the rest of the mall.",
      "Can be reached only by stairs.",
      "Has no storefront for a lost visitor to pick.",
    ]
  })
}
