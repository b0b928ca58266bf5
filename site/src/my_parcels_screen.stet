// What's waiting for a resident, and what they've been asked to collect.
import icons
import locale
import widgets/relative_time { RelativeTime }
import ../../src/my_parcels { Arrangement, EarlierParcel, Errand, Overview, OwnParcel }
import ./layout { Shell }
import ./neighbor_form { NameNeighbor }
import ./parcel_text { ExitStatus, ParcelText, ShapeIcon }
import ./parts { Empty }
import ./standing_neighbor { ChosenBy, StandingNeighbor }

view MyParcelsScreen() at "/my-parcels" in Shell {
  live overview = await Server.my_parcels.overview()

  <title>"My parcels"</title>
  if @overview is some(overview) {
    <MyParcels overview={overview}/>
  } else {
    <Empty icon={icons.concierge_bell} title="You aren't in the directory yet">
      "Give the front desk the email address that you signed in with. Once they've listed it, your parcels will appear here."
    </Empty>
  }
}

view MyParcels(overview: Overview) {
  live waiting = overview.waiting
  var naming_ids: List<Text>? = none

  <div class="reading-column">
    <header class="row">
      <hgroup>
        <h1>{headline(@waiting.size)}</h1>
        <p>{overview.me.with_unit()}</p>
      </hgroup>
      if @waiting.size > 1 {
        <button class="end" on.click={@naming_ids = @waiting.map(parcel => parcel.id)}>
          "Name a neighbor for all"
        </button>
      }
    </header>
    if @waiting.is_empty() {
      <Empty icon={icons.package_open} title="You're all caught up">
        "When the desk logs a parcel for you, it appears here."
      </Empty>
    } else {
      <div class="stack">
        for parcel in @waiting {
          <ParcelCard
            parcel={parcel}
            standing={overview.standing}
            on.name={@naming_ids = [parcel.id]}
          />
        }
      </div>
    }
    <StandingNeighbor current={overview.standing} waiting={@waiting}/>
    if not overview.chosen_by.is_empty() { <ChosenBy choices={overview.chosen_by}/> }
    if not overview.errands.is_empty() { <Errands errands={overview.errands}/> }
    if not overview.earlier.is_empty() { <Earlier parcels={overview.earlier}/> }
  </div>
  if @naming_ids is some(ids) {
    <NameNeighbor parcel_ids={ids} on.close={@naming_ids = none}/>
  }
}

fn headline(count: Int) -> Text {
  match count {
    0 => "Nothing is waiting"
    1 => "1 parcel is waiting"
    else => "{count} parcels are waiting"
  }
}

view ParcelCard(parcel: OwnParcel, standing: Arrangement?, on.name) {
  live title = parcel.description.title()

  fn withdraw() { await Server.my_parcels.withdraw_neighbor(parcel.id) }

  <article class="card parcel-card">
    <ShapeIcon shape={parcel.description.shape}/>
    <ParcelText description={parcel.description} arrived_at={parcel.arrived_at}/>
    <div class="row">
      <div class="parcel-text">
        if parcel.neighbor is some(neighbor) {
          <span class="status success">
            "You or {neighbor.name} in {neighbor.unit} can collect it"
          </span>
        } else {
          <span class="status">"Only you can collect it"</span>
        }
        <small class="muted setting">{setting_text(parcel, standing)}</small>
      </div>
      <div class="row end">
        if not parcel.follows_standing {
          <button
            class="small"
            aria-label="Follow my standing neighbor for {@title}"
            on.click={await Server.my_parcels.follow_standing(parcel.id)}
          >
            "Follow my standing neighbor"
          </button>
        }
        <button class="small" aria-label="Name a neighbor for {@title}" on.click={on.name()}>
          "Name a neighbor"
        </button>
        if parcel.follows_standing {
          <button class="small" aria-label="Only me for {@title}" on.click={await withdraw()}>
            "Only me"
          </button>
        } else if parcel.neighbor is some(named) {
          <button
            class="small"
            aria-label="Withdraw {named.name} from {@title}"
            on.click={await withdraw()}
          >
            "Withdraw"
          </button>
        }
      </div>
    </div>
  </article>
}

fn setting_text(parcel: OwnParcel, standing: Arrangement?) -> Text {
  if not parcel.follows_standing {
    return if parcel.neighbor is none { "Set to “Only me”" } else { "Named for this parcel" }
  }

  // The server sends no choice that has ended, and no neighbor before the first day.
  choice = standing else return "No standing neighbor chosen"
  if parcel.neighbor is none and choice.first_day is some(day) {
    return "{choice.other.name} can collect it from {locale.date(day)}"
  }

  "Follows your standing neighbor"
}

view Errands(errands: [Errand]) {
  <section>
    <h2>"To collect for your neighbors"</h2>
    <ul class="list errands">
      for errand in errands {
        <li>
          <div>
            <b>"A parcel for {errand.owner.with_unit()}"</b>
            <small>"Arrived " <RelativeTime at={errand.arrived_at} is_past={true}/></small>
          </div>
        </li>
      }
    </ul>
  </section>
}

view Earlier(parcels: [EarlierParcel]) {
  <section>
    <h2>"Earlier parcels"</h2>
    <ul class="list earlier">
      for parcel in parcels {
        <li>
          <div>
            {parcel.description.title()}<small>{locale.date_time(parcel.exit.at)}</small>
          </div>
          <ExitStatus exit={parcel.exit}/>
        </li>
      }
    </ul>
  </section>
}
