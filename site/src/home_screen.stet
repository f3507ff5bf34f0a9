// The first screen, which lists the evenings.
import icons { Icon }
import locale
import ../../src/evenings { Listing }
import ../../src/planning
import ./evening_parts { StageBadge }
import ./layout { Shell }

view HomeScreen() at "/" in Shell {
  live listings = await Server.evenings.list()
  live may_plan = await Server.planning.may_plan()
  live coming = @listings.filter(listing => not is_past(listing))
  live past = @listings.filter(is_past).reversed()

  <header>
    <hgroup>
      <h1>"Evenings"</h1>
      <p>"A few minutes each with a roomful of new people."</p>
    </hgroup>
    if @may_plan {
      <a class="button primary" href="/plan"><Icon name={icons.plus}/>"Plan an evening"</a>
    }
  </header>
  if @coming.is_empty() {
    <p class="empty">"No evenings are planned yet."</p>
  } else {
    <Listings listings={@coming} id="coming"/>
  }
  if not @past.is_empty() {
    <h2>"Past and canceled"</h2>
    <Listings listings={@past} id="past"/>
  }
}

// One that's under way stays at the top however old it is, since its guests are waiting for it to
// end.
fn is_past(listing: Listing) -> Bool {
  listing.stage.is_over() or (listing.has_passed and not listing.stage.is_live())
}

fn address_of(listing: Listing) -> Href {
  if listing.may_host { "/evenings/{listing.id}/desk" } else { "/evenings/{listing.id}" }
}

view Listings(listings: List<Listing>, ...ul) {
  <ul class="listings" ...>
    for listing in listings { <ListingCard listing={listing}/> }
  </ul>
}

view ListingCard(listing: Listing) {
  live details = listing.details

  <li class="card">
    <p class="leaf night dark">
      <span class="eyebrow">{locale.date(@details.date, :short_month)}</span>
      <b>"{@details.date.day}"</b>
      <small>"{@details.date.year}"</small>
    </p>
    <div>
      <h3><a href={address_of(listing)}>{@details.title}</a></h3>
      <p class="muted">"{locale.date(@details.date, :weekday)}, {locale.time(@details.starts)}"</p>
      <p class="muted">{@details.venue}</p>
      <p class="row">
        <StageBadge stage={listing.stage}/>
        if not is_past(listing) { <PlaceBadge listing={listing}/> }
      </p>
    </div>
  </li>
}

view PlaceBadge(listing: Listing) {
  if listing.is_attending {
    <span class="badge primary">"You're going"</span>
  } else if listing.places_left == 0 {
    <span class="badge">"Full"</span>
  } else {
    <span class="badge">"{listing.places_left.with_noun("place", "places")} left"</span>
    for gender in listing.full_genders key gender {
      <span class="badge">"Full for {gender.plural}"</span>
    }
  }
}
