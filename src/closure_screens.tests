// Staff plan, edit and cancel closures through the page.
import calls { Seen }
import test_tabs { BrowserTab, css }
import server/scenarios { becomes_true }
import ./closures { ClosureDetails }
import ./helpers/as_staff { closing, plan }
import ./helpers/sample_mall { gallery, garden, lift, open_sample, passage_signed }
import ./helpers/times { wait_until_date }
import ./main { play }
import ./passages

with scenarios, test_tabs

const lift_label = "Lift Lobby – Cinema Foyer (“Lift to B2 Cinema”)"
const garden_label = "River Gate – Sunken Garden (“Garden & Cinema”)"
const all_clear = "This cuts off no junction that isn't cut off already."

fn choose(tab: BrowserTab, sign: Str) {
  tab.type("Passages to close", sign)
  tab.press("enter")
}

fn set_times(tab: BrowserTab, starts: Str, ends: Str) {
  tab.type("Starts", "2027-03-01T{starts}")
  tab.type("Ends", "2027-03-01T{ends}")
}

fn review(tab: BrowserTab) -> List<Text> { tab.texts(css(".cut-off p")) }

fn periods(tab: BrowserTab) -> List<Text> { tab.texts(css(".cell-title")) }

test "staff plan a closure, add a passage to it, and cancel it" {
  play(() => {
    staff = open_sample()
    tab = staff.open_tab("/closures")
    expect tab.is_visible("No closures are planned.")
    tab.click("Plan a closure")
    choose(tab, lift)
    set_times(tab, "14:00", "16:00")
    expect review(tab) == [all_clear]
    tab.type("Reason", "Lift inspection")
    tab.click("Save closure")
    expect tab.texts(css("tbody td"))
      == ["Monday 1 March 2027, 14:00–16:00", "Lift inspection", lift_label, "Edit"]

    tab.click(css("tbody button"))
    choose(tab, "river garden")
    expect review(tab)
      == ["This would leave no step-free way out from: Cinema Foyer, Sunken Garden."]
    tab.click("Save closure")
    expect tab.is_visible("{lift_label}, {garden_label}")
    ids = [lift, garden].map(sign => passage_signed(staff, sign).id)
    expect staff.send(Server.closures.list()).map(it => it.details)
      == [closing(ids, "14:00", "16:00")]

    tab.click(css("tbody button"))
    tab.click("Cancel closure")
    tab.click("Yes, cancel it")
    expect tab.is_visible("No closures are planned.") and tab.count(css("dialog")) == 0
  })
}

test "a closure can't be saved until staff have been shown what it would cut off" {
  play(() => {
    staff = open_sample()
    _ = plan(staff, [gallery], "14:00", "16:00")
    tab = staff.open_tab("/closures")
    tab.click("Plan a closure")
    choose(tab, "Down to Atrium")
    tab.type("Reason", "Works")
    set_times(tab, "16:00", "17:00")
    expect review(tab) == [all_clear]

    tab.set_network(:offline)
    tab.type("Starts", "2027-03-01T15:00")
    expect review(tab) == ["Checking the ways out…"] and tab.is_disabled("Save closure")
    tab.set_network(:ok)
    expect becomes_true(
      30s,
      () => review(tab) == ["This would leave no way out from: East Gallery."],
    )
    tab.click("Save closure")
    expect periods(tab).size == 2
  })
}

test "staff are told of a closure that would keep a junction cut off for longer" {
  play(() => {
    staff = open_sample()
    _ = plan(staff, [gallery], "14:00", "16:00")
    tab = staff.open_tab("/closures")
    tab.click("Plan a closure")
    choose(tab, "clock hall east gallery")
    set_times(tab, "15:00", "22:00")
    expect review(tab) == ["This would leave no step-free way out from: East Gallery."]
    set_times(tab, "14:30", "15:30")
    expect review(tab) == [all_clear]
  })
}

test "the list has the earliest start first, and a closure leaves it as it ends" {
  play(() => {
    staff = open_sample()
    _ = plan(staff, [gallery], "03-05T22:00", "03-08T07:00")
    _ = plan(staff, [lift], "14:00", "16:00")
    wait_until_date("03-01T15:59")
    tab = staff.open_tab("/closures")
    weekend = "Friday 5 March 2027, 22:00 until Monday 8 March 2027, 07:00"
    expect periods(tab) == ["Monday 1 March 2027, 14:00–16:00", weekend]
    wait_until_date("03-01T16:00")
    expect becomes_true(3s, () => periods(tab) == [weekend])
  })
}

test "each mistake in a closure gets a message at its field" {
  (has_passage, starts, ends, reason, field, message) = each(
    (true, "14:00", "14:00", "Works", "Ends", "It has to end after it starts."),
    (true, "07:00", "08:00", "Works", "Ends", "That time has passed in the mall."),
    (false, "14:00", "16:00", "Works", "Passages to close", "Choose at least one passage."),
    (true, "14:00", "16:00", "\u{3164}", "Reason", "Enter a reason of up to 80 characters."),
  )
  play(() => {
    staff = open_sample()
    tab = staff.open_tab("/closures")
    tab.click("Plan a closure")
    if has_passage { choose(tab, lift) }
    set_times(tab, starts, ends)
    tab.type("Reason", reason)
    tab.click("Save closure")
    expect tab.texts(css(".field-error")) == [message] and tab.is_focused(field)
    expect staff.send(Server.closures.list()).is_empty()
  })
}

test "a passage that's removed while a closure is being planned has to be taken out of it" {
  play(() => {
    staff = open_sample()
    tab = staff.open_tab("/closures")
    tab.click("Plan a closure")
    choose(tab, lift)
    choose(tab, "river garden")
    set_times(tab, "14:00", "16:00")
    tab.type("Reason", "Works")
    staff.send(Server.passages.remove(Seen.of(passage_signed(staff, garden))))
    expect becomes_true(3s, () => tab.has_text(css(".multi-select"), "Removed passage"))
    tab.click("Save closure")
    expect tab.texts(css(".field-error")) == ["One of those passages has been removed."]
    tab.press_in("Passages to close", "backspace")
    tab.click("Save closure")
    expect tab.is_visible(lift_label) and tab.count(css("dialog")) == 0
  })
}

test "a closure of many passages, with the longest reason, fits the window" {
  play(() => {
    staff = open_sample()
    ids = staff.send(Server.passages.list()).map(it => it.id)
    details = ClosureDetails { ..closing(ids, "14:00", "09-29T16:00"), reason: "W".repeat(80) }
    _ = staff.send(Server.closures.add(details))
    tab = staff.open_tab("/closures")
    expect not tab.overflows_horizontally(css(":has(> table)"))
    tab.resize(360, 640)
    tab.visit("/map/passages/{ids[0]}")
    expect not tab.overflows_horizontally(css("aside"))
  })
}

test "a passage's panel lists its own closures, and starts another" {
  play(() => {
    staff = open_sample()
    _ = plan(staff, [lift, garden], "14:00", "16:00")
    _ = plan(staff, [gallery], "10:00", "11:00")
    tab = staff.open_tab("/map/passages/{passage_signed(staff, lift).id}")
    expect tab.texts(css(".closures button")) == ["Lift inspection"]

    tab.click("Plan a closure")
    set_times(tab, "08:00", "10:00")
    tab.type("Reason", "Stuck door")
    tab.click("Save closure")
    expect tab.texts(css(".closures small"))
      == ["Monday 1 March 2027, 08:00–10:00", "Monday 1 March 2027, 14:00–16:00"]
    expect tab.texts(css("aside .status")) == ["Under a closure"]

    tab.click("Stuck door")
    tab.type("Starts", "2027-03-01T09:30")
    tab.click("Save closure")
    expect tab.texts(css("aside .status")) == ["Open"]
  })
}
