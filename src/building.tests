// The building that most scenes start from.
import calls { Edit }
import email { Email }
import test_tabs { BrowserTab }
import time { Date }
import tzdata
import server/scenarios { TestClient, anonymous }
import ./account { joined, signed_in }
import ./cubbies
import ./deliveries { Description }
import ./my_parcels
import ./pickups
import ./residents { Details }
import ./standing

// A resident's id in the directory, and a client that makes calls as them. For someone who has no
// account, that's a visitor's.
pub data Tenant { id: Text, client: TestClient }

// `desk` is the manager's client, and `a1` to `a3` are the cubbies' ids.
pub data Building {
  desk: TestClient,
  ann: Tenant,
  bo: Tenant,
  cy: Tenant,
  lou: Tenant,
  ed: Tenant,
  a1: Text,
  a2: Text,
  a3: Text,
}

// Ann, Bo and Cy have accounts. Lou, who is Ann's namesake, has only an address, and Ed has
// neither. The three cubbies hold two parcels each, and nothing has been delivered.
pub fn building() -> Building {
  desk = signed_in("admin")
  desk.send(Server.cubbies.add("A1", 3, 2))
  wall = desk.send(Server.cubbies.wall())
  Building {
    ann: add_tenant(desk, details("Ann", "Lee", "4A"), client: joined("ann")),
    bo: add_tenant(desk, details("Bo", "Park", "4B"), client: joined("bo")),
    cy: add_tenant(desk, details("Cy", "Diaz", "5A"), client: joined("cy")),
    lou: add_tenant(desk, details("Lou", "Lee", "2B")),
    ed: add_tenant(desk, Details { given_name: "Ed", surname: "Gray", unit: "5B" }),
    a1: wall[0].id,
    a2: wall[1].id,
    a3: wall[2].id,
    desk,
  }
}

pub fn add_tenant(desk: TestClient, listing: Details, client: TestClient? = none) -> Tenant {
  Tenant { id: desk.send(Server.residents.add(listing)), client: client else anonymous() }
}

// Their address is the one that `joined` uses for their given name.
pub fn details(given_name: Str, surname: Str, unit: Str) -> Details {
  Details { given_name, surname, unit, email: Email.read("{given_name}@example.com") }
}

pub const a_box = Description { carrier: :ups, shape: :box }

pub const a_letter = Description {
  carrier: :usps,
  shape: :envelope,
  tracking: "9400",
  note: "Signed for",
}

// Logs a parcel in the cubby that's suggested for it, and returns its id.
pub fn Building.deliver(self, owner: Tenant, description: Description = a_box) -> Text {
  plan = @desk.send(Server.deliveries.plan(owner.id))
  @desk.send(Server.deliveries.log(owner.id, plan.suggested_id, description))
}

// Logs a parcel behind the desk, and returns its id.
pub fn Building.deliver_behind_desk(self, owner: Tenant, description: Description = a_box) -> Text {
  @desk.send(Server.deliveries.log(owner.id, none, description))
}

// The ids of the parcels that a pickup lists for them.
pub fn Building.pickup(self, collector: Tenant) -> List<Text> {
  stops = @desk.send(Server.pickups.prepare(collector.id)).stops
  stops.flat_map(stop => stop.parcels.map(parcel => parcel.id))
}

pub fn Building.listing(self, tenant: Tenant) -> Details {
  listings = @desk.send(Server.residents.list())
  copy (listings.first_where(it => it.id == tenant.id) else panic("not listed")).details
}

pub fn Building.edit_listing(self, tenant: Tenant, changed: Details) {
  _ = @desk.send(Server.residents.update(tenant.id, Edit.of(@listing(tenant), changed)))
}

// Describes each cubby that isn't empty, as in "A1: Ann Lee 2".
pub fn Building.shelves(self) -> List<Text> {
  @desk.send(Server.cubbies.wall()).filter(cubby => cubby.count > 0).map(cubby => {
    owners = cubby.occupants.map(it => "{it.resident.name} {it.count}")
    "{cubby.label}: {owners.join(", ")}"
  })
}

// Picks the best match in a field that finds residents.
pub fn pick(tab: BrowserTab, field: Str, typed: Str) {
  tab.type(field, typed)
  tab.press_in(field, "enter")
}

// A second building, for choosing standing neighbors.
pub data Floors { desk: TestClient, ann: Tenant, bo: Tenant, cy: Tenant, ed: Text, medicine: Text }

// Ann Lee, Bo Park and Cy Diaz have accounts, and Ed Gray has no address. One parcel waits for Ann.
// The mail about it has gone, so it's a little after 09:00.
pub fn floors() -> Floors {
  f = floors_with(signed_in("admin"), none, Description { ..a_box, note: "Medicine" })
  scenarios.wait(3m)
  f
}

pub const medicine_box = Description { ..a_box, tracking: "1Z77", note: "Medicine" }

// The same residents, and three cubbies that hold two parcels each. Ann's parcel has just been
// logged in A1.
pub fn floors_with_cubbies() -> Floors {
  desk = signed_in("admin")
  desk.send(Server.cubbies.add("A1", 3, 2))
  floors_with(desk, desk.send(Server.cubbies.wall())[0].id, medicine_box)
}

fn floors_with(desk: TestClient, cubby_id: Text?, label: Description) -> Floors {
  tenants = [("Ann", "Lee", "4A"), ("Bo", "Park", "4B"), ("Cy", "Diaz", "5A")].map(it => Tenant {
    id: desk.send(Server.residents.add(details(it.0, it.1, it.2))),
    client: joined(it.0.lower_ascii()),
  })

  ed = desk.send(Server.residents.add(Details { given_name: "Ed", surname: "Gray", unit: "5B" }))
  medicine = desk.send(Server.deliveries.log(tenants[0].id, cubby_id, label))
  Floors { desk, ann: tenants[0], bo: tenants[1], cy: tenants[2], ed, medicine }
}

pub fn Floors.deliver(self, owner_id: Str, description: Description = a_box) -> Text {
  @desk.send(Server.deliveries.log(owner_id, none, description))
}

pub fn Floors.pickup(self, collector_id: Str) -> List<Text> {
  stops = @desk.send(Server.pickups.prepare(collector_id)).stops
  stops.flat_map(stop => stop.parcels.map(parcel => parcel.id))
}

pub fn Tenant.choose(self, neighbor_id: Str, first: Date? = none, last: Date? = none) {
  @client.send(Server.standing.choose(neighbor_id, first, last))
}

pub fn Tenant.overview(self) -> my_parcels.Overview {
  @client.send(Server.my_parcels.overview()) else panic("they aren't in the directory")
}

// Waits until all the mail that's queued has gone, so that a scene sees only what comes after.
pub fn let_mail_go() { scenarios.wait(3m) }

// Sets the server's clock, and gives its jobs time to notice.
pub fn skip_to(moment: Moment) {
  scenarios.move_clock(Duration.from_ms(moment.ms() - scenarios.checkpoint().at))
  scenarios.wait(3s)
}

pub fn restart_in_new_york() {
  name = "America/New_York"
  scenarios.write_file("/usr/share/zoneinfo/{name}", tzdata.tzif(name) else panic("it's a zone"))
  scenarios.start(["TZ={name}"])
}
