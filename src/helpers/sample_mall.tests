// Loads the mall of sample.stet, and finds things in it.
import server/scenarios { TestClient, anonymous }
import ../account { signed_in }
import ../guide { Place }
import ../passages { Passage }
import ../sample

// The sample's passages, by their first signs.
pub const lift = "Lift to B2 Cinema"
pub const garden = "Garden & Cinema"
pub const gallery = "East Gallery"

// Loads the sample, with its clocks on UTC, and returns the admin.
pub fn open_sample() -> TestClient {
  staff = signed_in("admin")
  staff.send(Server.sample.load("UTC"))
  staff
}

pub fn place(name: Str) -> Place {
  all_places = anonymous().send(Server.guide.places())
  all_places.first_where(it => it.name == name) else panic("no storefront has that name")
}

pub fn passage_signed(staff: TestClient, sign: Str) -> Passage {
  all_passages = staff.send(Server.passages.list())
  all_passages.first_where(it => it.details.first.sign == sign) else panic("no such sign")
}
