// Each answer was worked out by hand from sample.stet.
import server/scenarios { TestClient, anonymous }
import ./account { joined }
import ./closures { gallery, garden, lift, plan, wall }
import ./guide { passage_signed, shut, wait_for }
import ./main { play }
import ./sample { open_sample }

with scenarios

fn cut_off_by(staff: TestClient, signs: [Str], starts: Str, ends: Str, id: Text? = none) -> CutOff {
  passage_ids = signs.map(sign => passage_signed(staff, sign).id)
  staff.send(Server.cut_offs.by_closure(id, passage_ids, wall(starts), wall(ends)))
}

const nothing = CutOff { no_way_out: [], no_step_free_way_out: [] }
const lower_floor = CutOff { ..nothing, no_step_free_way_out: ["Cinema Foyer", "Sunken Garden"] }

test "another closure counts only if it overlaps, and hasn't ended" {
  play(() => {
    staff = open_sample()
    expect cut_off_by(staff, [lift], "14:00", "16:00") == nothing
    _ = plan(staff, [lift], "14:00", "16:00")
    expect cut_off_by(staff, [garden], "15:00", "17:00") == lower_floor
    expect cut_off_by(staff, [garden], "13:00", "14:01") == lower_floor
    expect cut_off_by(staff, [garden], "16:00", "17:00") == nothing
    expect cut_off_by(staff, [garden], "13:00", "14:00") == nothing

    wait_for("03-01T16:00")
    expect cut_off_by(staff, [garden], "15:00", "17:00") == nothing
    expect cut_off_by(staff, [lift, garden], "15:00", "17:00") == lower_floor
  })
}

test "a closure that's being edited isn't counted against itself" {
  play(() => {
    staff = open_sample()
    saved = plan(staff, [lift, garden], "14:00", "16:00")
    expect cut_off_by(staff, [lift, garden], "14:00", "17:00", id: saved.id) == lower_floor
    expect cut_off_by(staff, [garden], "14:00", "16:00", id: saved.id) == nothing
    expect cut_off_by(staff, [lift, garden], "14:00", "17:00") == nothing
  })
}

test "hours are ignored, a shut passage is closed, and only what's newly cut off is named" {
  play(() => {
    staff = open_sample()
    stairs_only = CutOff { ..nothing, no_step_free_way_out: ["East Gallery"] }
    expect cut_off_by(staff, [gallery], "22:00", "23:00") == stairs_only

    no_way = CutOff { ..nothing, no_way_out: ["East Gallery"] }
    expect cut_off_by(staff, [gallery, "Down to Atrium"], "14:00", "16:00") == no_way
    shut(staff, gallery)
    expect cut_off_by(staff, [gallery, lift], "14:00", "16:00") == nothing
    expect cut_off_by(staff, ["Down to Atrium"], "14:00", "16:00") == no_way
  })
}

test "a station is a way out, and a junction that has one needs no passage" {
  play(() => {
    inner = ["West Arcade", "Fountain · Exits 2–4", "Down to Atrium"]
    staff = open_sample()
    expect cut_off_by(staff, inner, "14:00", "16:00") == nothing
    expect cut_off_by(staff, inner + ["Shops & Clock Hall"], "14:00", "16:00")
      == CutOff { ..nothing, no_way_out: ["Clock Hall", "East Gallery"] }
  })
}

test "only staff can ask" {
  play(() => {
    asking = Server.cut_offs.by_closure(none, [], wall("14:00"), wall("16:00"))
    expect joined("ann").post_call(asking).status() == 403
    expect anonymous().post_call(asking).status() == 401
  })
}
