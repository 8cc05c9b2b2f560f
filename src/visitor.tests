// A visitor uses the page in the sample mall. Each figure was worked out by hand from sample.stet.
import test_tabs { BrowserTab, css, open_tab }
import server/scenarios { becomes_true, wait }
import ./account { sign_in_by_form }
import ./helpers/as_visitor { pick, set_off }
import ./helpers/her_screen { progress, signs }
import ./helpers/sample_mall { open_sample }
import ./main { play }

with scenarios, test_tabs

fn offered(tab: BrowserTab) -> List<Text> { tab.texts(css("[role=option] strong")) }

test "a new server says that its guide isn't ready" {
  play(() => expect open_tab("/").is_visible("The guide isn't ready yet"))
}

test "she finds a storefront by its name, or by what it looks like" {
  play(() => {
    _ = open_sample()
    tab = open_tab("/")
    expect offered(tab).size == 22
    tab.type("Storefront near you", "CRUMB")
    expect offered(tab) == ["Crumb Bakery"]
    tab.type("Storefront near you", "lanterns red")
    expect offered(tab) == ["Ramen Tanuki"]
    tab.type("Storefront near you", "zebra")
    expect tab.is_visible("Nothing matches. Try fewer letters, or another storefront.")
  })
}

test "destinations of one kind are listed nearest first, with minutes that follow her needs" {
  play(() => {
    _ = open_sample()
    tab = open_tab("/")
    pick(tab, "Petal & Stem")
    tab.click("Toilets")
    expect offered(tab) == ["Plaza Toilets", "Foyer Toilets"]
    expect tab.texts(css(".distance")) == ["Right here", "3 min"]
    tab.click("Step-free")
    expect tab.texts(css(".distance")) == ["Right here", "6 min"]
    tab.click("Extra time")
    expect tab.texts(css(".distance")) == ["Right here", "9 min"]

    // Before 11:00, the only way into Lantern Alley is by its stairs.
    tab.click("Food")
    tab.type("Destination", "ramen")
    expect tab.texts(css(".distance")) == ["No route now"]
  })
}

test "README.md's example gives the same first sign at any time of day" {
  set_time_limit(2m)
  hours_on = each(0, 12, 14, 18)  // By the last, at 03:00, every passage that has hours is closed.
  play(() => {
    wait(1h * hours_on)
    office = open_tab("/office")
    sign_in_by_form(office, "admin", "a-password")
    office.click("Load a sample mall")
    expect becomes_true(3s, () => office.is_visible("Junctions"))

    tab = set_off("Petal & Stem", "Starlight Cinema")
    expect signs(tab) == ["Garden Steps to B2"] and progress(tab) == ["2 signs to go · 3 min"]
    tab.click("I've reached Sunken Garden")
    expect signs(tab) == ["Cinema"]
  })
}
