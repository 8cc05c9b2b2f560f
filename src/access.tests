import calls { Edit }
import server/access_test { Customer }
import server/scenarios { TestClient, anonymous }
import server/two_worlds
import ../share/hours { daily, day, week_of }
import ./account { joined, signed_in }
import ./closures { ClosureDetails }
import ./cut_offs
import ./helpers/as_staff { add_junction, add_shop, between, closing, named, plan, set_zone }
import ./helpers/as_visitor { step_free }
import ./helpers/sample_mall { lift, open_sample, place }
import ./main { play }
import ./mall { Settings }
import ./passages { PassageDetails }
import ./people { invited }
import ./storefronts { StorefrontDetails }
import ./sample
import ./junctions
import ./guide

// This fails if a user can see or change what's another's, or use what's only for staff. It finds
// each export by itself. What's meant for everyone is listed as `:shared`.
test "each route keeps users apart" with scenarios {
  set_time_limit(5m)
  access_test.run(play, set_up_users, [
    :shared("/_calls/account/join"),
    :shared("/_calls/reset/*"),
    :shared("/_calls/guide/*"),
    :shared("/_calls/mall/name"),
    :shared("/_calls/mall/time_now"),
  ])
}

// The test above lets a `:shared` route send anything. This one plays a scene twice, changing only
// a secret, and fails if any route then sends an outsider something different.
test "only staff can tell what a member's email address is" with scenarios {
  set_time_limit(5m)
  two_worlds.run(play, worlds => {
    (admin, (bo, _)) = (signed_in("admin"), invited("bo"))
    _ = worlds.secretly_either(
      owner: admin,
      outsiders: [bo, anonymous()],
      () => admin.post_call(Server.people.invite("Ann", "ann@example.com", :shopkeeper)),
      () => admin.post_call(Server.people.invite("Ann", "amy@example.com", :shopkeeper)),
    )
    for outsider in [bo, anonymous()] { try_staff_edits(outsider) }
  })
}

test "only staff can tell who keeps a storefront" with scenarios {
  set_time_limit(5m)
  two_worlds.run(play, worlds => {
    (admin, (bo, _), (_, ann_id)) = (signed_in("admin"), invited("bo"), invited("ann"))
    id = add_shop(admin, "Bakery", none)
    unkept = copy admin.send(Server.storefronts.list())[0].details
    kept = StorefrontDetails { ..unkept, keeper_id: ann_id }
    _ = worlds.secretly(
      owner: admin,
      outsiders: [bo, anonymous()],
      () => admin.post_call(Server.storefronts.update(id, Edit.of(unkept, kept))),
    )
    for outsider in [bo, anonymous()] { try_staff_edits(outsider) }
  })
}

test "only staff can tell the reason for a closure" with scenarios {
  set_time_limit(5m)
  two_worlds.run(play, worlds => {
    (admin, (bo, _)) = (open_sample(), invited("bo"))
    saved = plan(admin, [lift], "08:00", "16:00")
    reworded = Edit.of(saved.details, ClosureDetails { ..saved.details, reason: "A royal visit" })
    _ = worlds.secretly(
      owner: admin,
      outsiders: [bo, anonymous()],
      () => admin.post_call(Server.closures.update(saved.id, reworded)),
    )
    (here, cinema) = (place("Exit 3 · Museum").junction_id, place("Starlight Cinema").id)
    for outsider in [bo, anonymous()] {
      _ = outsider.send(Server.guide.minutes_from(here, step_free))
      _ = outsider.send(Server.guide.directions(here, cinema, step_free))
      _ = outsider.send(Server.guide.recheck(Clock.now(), here, cinema, step_free))
      try_staff_edits(outsider)
    }
  })
}

// two_worlds can't make up the arguments for these by itself.
fn try_staff_edits(outsider: TestClient) {
  (junction, passage) = (named("Gate"), between("a", "b"))
  settings = Settings { name: "Mall", time_zone: "UTC" }
  closure = closing(["a"], "14:00", "16:00")
  replies = [
    outsider.post_call(Server.closures.add(closure)),
    outsider.post_call(Server.closures.update("a", Edit.of(closure, closure))),
    outsider.post_call(Server.cut_offs.by_closure("a", ["a"], closure.starts, closure.ends)),
    outsider.post_call(Server.junctions.update("a", Edit.of(junction, junction))),
    outsider.post_call(Server.mall.update(Edit.of(settings, settings))),
    outsider.post_call(Server.passages.add(passage)),
    outsider.post_call(Server.passages.update("a", Edit.of(passage, passage))),
    outsider.post_call(Server.sample.load("UTC")),
  ]

  expect replies.all(reply => reply.status() is 401 | 403)
}

// List what a lower role may use after `except`, so that a route that's added later is refused too.
const only_for_admins = """
  /_calls/mall/empty_map /_calls/people/* except /_calls/people/list /_calls/people/invite /_calls/people/withdraw
  /_calls/people/set_disabled
  """

// This is called for each of two users, on one server. If the test can't make an export work, it
// prints a line to add here, and a release waits for that.
fn set_up_users(name: Str) -> Customer {
  ((user, user_id), signed_out, admin) = (invited(name), joined("old-{name}"), signed_in("admin"))
  _ = add_shop(admin, "{name} shop", user_id)
  expect signed_out.post("/_calls/sign_out", "").status() == 204
  ((clerk, _), (leaver, leaver_id)) =
    (invited("clerk-{name}", :staff), invited("left-{name}", :staff))
  set_zone(admin, "UTC")
  passage = between(add_junction(admin, "{name} gate"), add_junction(admin, "{name} plaza"))
  passage_id =
    admin.send(Server.passages.add(PassageDetails { ..passage, hours: daily("06:00", "22:00") }))
  other_id = admin.send(Server.passages.add(PassageDetails {
    ..between(passage.second.junction_id, passage.first.junction_id),
    hours: week_of(day("06:00", "22:00"), :all_day, :closed),
  }))

  _ = admin.send(Server.closures.add(closing([passage_id, other_id], "14:00", "12-31T16:00")))

  Customer {
    people: [user],
    staff: [copy admin, copy clerk],  // They may see every user's data.
    staff_only: [
      "/_calls/people/*",
      "/_calls/junctions/*",
      "/_calls/sample/*",
      "/_calls/storefronts/* except /_calls/storefronts/mine /_calls/storefronts/update_front",
      "/_calls/passages/*",
      "/_calls/closures/*",
      "/_calls/cut_offs/*",
      "/_calls/mall/* except /_calls/mall/name /_calls/mall/time_now",
    ],
    refused: [(signed_out, "/_calls/account/my_name"), (clerk, only_for_admins)],
    leavers: [(leaver, admin.new_call(Server.people.set_disabled(leaver_id, true)))],
  }
}
