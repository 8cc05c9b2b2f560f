// What becomes of her last route while she's away from its signs. Each figure was worked out by
// hand from sample.stet.
import calls { Edit, Seen }
import test_tabs { BrowserTab, css }
import server/scenarios { TestClient, becomes_true, wait }
import ./guide { passage_signed, shut }
import ./main { play }
import ./no_signal { has_kept, is_told_to_wait }
import ./passages { PassageDetails }
import ./sample { open_sample }
import ./visitor { pick }
import ./walk { progress, set_off, signs }

with scenarios, test_tabs

const atrium = "Atrium & Lifts"

fn cinema_walk() -> BrowserTab {
  set_off("Mole Books", "Starlight Cinema", is_step_free: true)
}

fn add_stairs(staff: TestClient, sign: Str) {
  passage = passage_signed(staff, sign)
  with_stairs = PassageDetails { ..passage.details, has_stairs: true }
  _ = staff.send(Server.passages.update(passage.id, Edit.of(passage.details, with_stairs)))
}

// ## Staff's changes

test "she isn't sent by a passage that staff ruled out while she was lost and had a signal" {
  change = each("stairs", "shut", "nothing")
  play(() => {
    staff = open_sample()
    tab = cinema_walk()
    tab.click("I'm lost")
    if change == "stairs" { add_stairs(staff, atrium) }
    if change == "shut" { shut(staff, atrium) }
    wait(1m)
    tab.set_network(:offline)
    pick(tab, "Petal & Stem")
    wait(3s)
    if change == "nothing" {
      expect has_kept(tab, atrium)
      return
    }

    expect is_told_to_wait(tab)
    tab.set_network(:ok)
    expect becomes_true(10s, () => signs(tab) == ["Food Market"])
    expect progress(tab) == ["4 signs to go · 11 min"]
  })
}
