import tasks
import server/scenarios { TestClient, anonymous }
import ./account { signed_in }
import ./helpers/as_staff { add_junction, add_shop, renaming }
import ./main { play }
import ./people { invited }

with scenarios

fn own_names(keeper: TestClient) -> List<Text> {
  keeper.send(Server.storefronts.mine()).map(it => Text(it.front.name))
}

test "a shopkeeper renames their own storefront, and nobody else's" {
  play(() => {
    (staff, (ann, ann_id), (bo, bo_id)) = (signed_in("admin"), invited("ann"), invited("bo"))
    (bakery, books) = (add_shop(staff, "Bakery", ann_id), add_shop(staff, "Books", bo_id))
    unkept = add_shop(staff, "Lockers", none)

    _ = ann.send(renaming(bakery, "Bakery", "Crumbs"))
    expect ann.send(renaming(books, "Books", "Mine")) fails e
      and e.message == "You can change only your own storefronts."
    expect ann.send(renaming(unkept, "Lockers", "Mine")) fails e and e.kind is :forbidden
    expect anonymous().send(renaming(unkept, "Lockers", "Mine")) fails e and e.kind is :signed_out
    expect own_names(ann) == ["Crumbs"] and own_names(bo) == ["Books"]
  })
}

test "a shopkeeper can't add, move or remove a storefront, even their own" {
  play(() => {
    (staff, (ann, ann_id)) = (signed_in("admin"), invited("ann"))
    id = add_shop(staff, "Bakery", ann_id)
    saved = copy staff.send(Server.storefronts.list())[0]
    moved = StorefrontDetails { ..saved.details, junction_id: add_junction(staff, "Plaza") }
    expect ann.post_call(Server.storefronts.add(moved)).status() == 403
    expect ann.post_call(Server.storefronts.update(id, Edit.of(saved.details, moved))).status()
      == 403
    expect ann.post_call(Server.storefronts.remove(Seen.of(saved))).status() == 403
  })
}

test "once staff hand a storefront over, only its new shopkeeper can change it" {
  play(() => {
    (staff, (ann, ann_id), (bo, bo_id)) = (signed_in("admin"), invited("ann"), invited("bo"))
    id = add_shop(staff, "Bakery", ann_id)
    details = copy staff.send(Server.storefronts.list())[0].details
    handed_over = StorefrontDetails { ..details, keeper_id: bo_id }
    _ = staff.send(Server.storefronts.update(id, Edit.of(details, handed_over)))
    expect ann.send(renaming(id, "Bakery", "Crumbs")) fails e and e.kind is :forbidden
    _ = bo.send(renaming(id, "Bakery", "Buns"))
    expect own_names(ann).is_empty() and own_names(bo) == ["Buns"]
  })
}

test "of two shopkeepers who take the same name at once, only one gets it" {
  play(() => {
    simulate(only: [], () => {
      (staff, (ann, ann_id), (bo, bo_id)) = (signed_in("admin"), invited("ann"), invited("bo"))
      attempts = [
        (ann, renaming(add_shop(staff, "Bakery", ann_id), "Bakery", "Daily Mart")),
        (bo, renaming(add_shop(staff, "Books", bo_id), "Books", "daily  mart")),
      ]
      replies = tasks.map_index(2, i => attempts[i].0.post_call(attempts[i].1))
      expect replies.count(reply => reply.status() == 200) == 1
      expect replies.count(reply => reply.contains("Another storefront has that name.")) == 1
    })
  })
}

test "a character that can't be seen doesn't let a shopkeeper take another storefront's name" {
  play(() => {
    (staff, (ann, ann_id)) = (signed_in("admin"), invited("ann"))
    (bakery, _) = (add_shop(staff, "Bakery", ann_id), add_shop(staff, "Exit 4", none))
    unseen = each("\u{2063}", "\u{202C}", "\u{FE0F}", "\u{3164}", "\u{2800}", "\u{7F}")
    expect ann.send(renaming(bakery, "Bakery", "Exit 4{unseen}")) fails e
      and e.message.starts_with("Another storefront has that name.")
  })
}

test "a storefront needs a junction and a shopkeeper that exist" {
  play(() => {
    staff = signed_in("admin")
    expect add_shop(staff, "Bakery", "nobody") fails e
      and e.message == "That person no longer has an account."

    _ = add_shop(staff, "Attic", none)
    expect staff.send(
      Server.junctions.remove(Seen.of(staff.send(Server.junctions.list())[0]))
    ) fails e and e.message == "Move or remove this junction's storefronts first."

    details = copy staff.send(Server.storefronts.list())[0].details
    nowhere = StorefrontDetails { ..details, name: "Books", junction_id: "gone" }
    expect staff.send(Server.storefronts.add(nowhere)) fails e
      and e.message == "That junction has been removed."
  })
}

test "withdrawing an invitation leaves its storefronts with no shopkeeper" {
  play(() => {
    staff = signed_in("admin")
    staff.send(Server.people.invite("Ann", "ann@example.com", :shopkeeper))
    ann = staff.send(Server.people.list()).first_where(it => it.is_invited)
      else panic("she's listed")
    _ = add_shop(staff, "Bakery", ann.id)
    staff.send(Server.people.withdraw(ann.id))
    expect staff.send(Server.storefronts.list())[0].details.keeper_id is none
  })
}
