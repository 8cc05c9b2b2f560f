import test_tabs { css }
import server/scenarios { anonymous }
import ./account { joined, signed_in }
import ./helpers/as_staff { set_zone }
import ./helpers/sample_mall { open_sample }
import ./main { play }
import ./people { invited }
import ./guide

with scenarios

test "staff name the mall and choose its time zone" with test_tabs {
  play(() => {
    tab = signed_in("admin").open_tab("/settings")
    tab.type("Mall's name", "Low Street")
    tab.type("Time zone", "new y")
    tab.click("America/New York")
    tab.click("Save")
    expect tab.has_text(css(".field"), "should now show 04:00.")
    expect anonymous().send(Server.mall.name()) == "Low Street"
  })
}

test "a zone has to be a real one, and only staff can choose it" {
  play(() => {
    staff = signed_in("admin")
    expect set_zone(staff, each(some("Mars/Olympus"), none)) fails e
      and e.message == "Choose a time zone from the list."

    saved = staff.send(Server.mall.settings())
    change = Edit.of(saved, Settings { ..saved, time_zone: "UTC" })
    expect joined("ann").send(Server.mall.update(change)) fails e and e.kind is :forbidden
  })
}

test "only an admin can empty the map, by typing the mall's name" with test_tabs {
  play(() => {
    (tab, (clerk, _)) = (open_sample().open_tab("/settings"), invited("sam", :staff))
    expect not clerk.open_tab("/settings", browser: "sam's").is_visible("Empty the map")
    expect clerk.send(Server.mall.empty_map("Central Underground")) fails e and e.kind is :forbidden

    tab.type("Type “Central Underground” to confirm", "yes")
    tab.click("Empty the map")
    expect tab.is_visible("That isn't the mall's name.")
    tab.type("Type “Central Underground” to confirm", "Central Underground")
    tab.click("Empty the map")
    expect tab.is_visible("Start your map") and anonymous().send(Server.guide.places()).is_empty()
  })
}
