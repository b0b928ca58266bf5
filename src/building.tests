// The one building that most scenes start from. Each scene logs its own parcels, and names its own
// neighbors.
import calls { Edit }
import email { Email }
import tasks
import test_tabs { BrowserTab }
import time { Date }
import tzdata
import server/scenarios { Call, TestClient, anonymous }
import ../share/descriptions { Description }
import ./account { joined, signed_in }
import ./cubbies
import ./deliveries
import ./my_parcels
import ./pickups
import ./residents { Details }
import ./standing

// A resident's id in the directory, and a client that makes calls as them. For someone who has no
// account, that's a visitor's.
pub data Tenant { id: Text, client: TestClient }

// `desk` is the manager's client, and `a1` to `a3` are the cubbies' ids.
pub data Building {
  desk: TestClient,
  ann: Tenant,
  bo: Tenant,
  cy: Tenant,
  lou: Tenant,
  ed: Tenant,
  a1: Text,
  a2: Text,
  a3: Text,
}

// Ann, Bo and Cy have accounts. Lou, who is Ann's namesake, has only an address, and Ed has
// neither. The three cubbies hold two parcels each, and nothing has been delivered.
pub fn building() -> Building {
  desk = signed_in("admin")
  desk.send(Server.cubbies.add("A1", 3, 2))
  wall = desk.send(Server.cubbies.wall())
  Building {
    ann: add_tenant(desk, details("Ann", "Lee", "4A"), client: joined("ann")),
    bo: add_tenant(desk, details("Bo", "Park", "4B"), client: joined("bo")),
    cy: add_tenant(desk, details("Cy", "Diaz", "5A"), client: joined("cy")),
    lou: add_tenant(desk, details("Lou", "Lee", "2B")),
    ed: add_tenant(desk, Details { given_name: "Ed", surname: "Gray", unit: "5B" }),
    a1: wall[0].id,
    a2: wall[1].id,
    a3: wall[2].id,
    desk,
  }
}

pub fn add_tenant(desk: TestClient, listing: Details, client: TestClient? = none) -> Tenant {
  Tenant { id: desk.send(Server.residents.add(listing)), client: client else anonymous() }
}

// Their address is the one that `joined` uses for their given name.
pub fn details(given_name: Str, surname: Str, unit: Str) -> Details {
  Details { given_name, surname, unit, email: Email.read("{given_name}@example.com") }
}

pub const a_box = Description { carrier: :ups, shape: :box }

pub const medicine_box = Description { ..a_box, tracking: "1Z77", note: "Medicine" }

pub const a_letter = Description {
  carrier: :usps,
  shape: :envelope,
  tracking: "9400",
  note: "Signed for",
}

// Logs a parcel in the cubby that's suggested for it, and returns its id.
pub fn Building.deliver(self, owner: Tenant, description: Description = a_box) -> Text {
  plan = @desk.send(Server.deliveries.plan(owner.id))
  @desk.send(Server.deliveries.log(owner.id, plan.suggested_id, description))
}

// Logs a parcel behind the desk, and returns its id.
pub fn Building.deliver_behind_desk(self, owner: Tenant, description: Description = a_box) -> Text {
  @desk.send(Server.deliveries.log(owner.id, none, description))
}

// The ids of the parcels that a pickup lists for them.
pub fn Building.pickup(self, collector: Tenant) -> List<Text> {
  stops = @desk.send(Server.pickups.prepare(collector.id)).stops
  stops.flat_map(stop => stop.parcels.map(parcel => parcel.id))
}

pub fn Building.listing(self, tenant: Tenant) -> Details {
  listings = @desk.send(Server.residents.list())
  copy (listings.first_where(it => it.id == tenant.id) else panic("not listed")).details
}

pub fn Building.edit_listing(self, tenant: Tenant, changed: Details) {
  _ = @desk.send(Server.residents.update(tenant.id, Edit.of(@listing(tenant), changed)))
}

// Describes each cubby that isn't empty, as in "A1: Ann Lee 2".
pub fn Building.shelves(self) -> List<Text> {
  @desk.send(Server.cubbies.wall()).filter(cubby => cubby.count > 0).map(cubby => {
    owners = cubby.occupants.map(it => "{it.resident.name} {it.count}")
    "{cubby.label}: {owners.join(", ")}"
  })
}

// Picks the best match in a field that finds residents.
pub fn pick(tab: BrowserTab, field: Str, typed: Str) {
  tab.type(field, typed)
  tab.press_in(field, "enter")
}

pub fn Tenant.choose(self, neighbor: Tenant, first: Date? = none, last: Date? = none) {
  @client.send(Server.standing.choose(neighbor.id, first, last))
}

pub fn Tenant.overview(self) -> my_parcels.Overview {
  @client.send(Server.my_parcels.overview()) else panic("they aren't in the directory")
}

// Makes these calls at once, and returns their statuses. A scene is long, so few orders are tried
// of each case. Starting them from either end makes two cases.
pub fn race(racers: List<Call>) -> List<Int> {
  is_reversed = each(false, true)
  started = if is_reversed { racers.reversed() } else { racers }
  statuses =
    simulate(only: [], () => tasks.map_index(started.size, i => started[i].send().status()))
  if is_reversed { statuses.reversed() } else { statuses }
}

// Waits until all the mail that's queued has gone, so that a scene sees only what comes after.
pub fn let_mail_go() { scenarios.wait(3m) }

// Sets the server's clock, and gives its jobs time to notice.
pub fn skip_to(moment: Moment) {
  scenarios.move_clock(Duration.from_ms(moment.ms() - scenarios.checkpoint().at))
  scenarios.wait(3s)
}

pub fn restart_in_new_york() {
  name = "America/New_York"
  scenarios.write_file("/usr/share/zoneinfo/{name}", tzdata.tzif(name) else panic("it's a zone"))
  scenarios.start(["TZ={name}"])
}
