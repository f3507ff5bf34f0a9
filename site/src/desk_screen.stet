// The host's desk, where they run an evening.
import icons { Icon }
import widgets/dialog
import widgets/menus
import ../../src/apart
import ../../src/door
import ../../src/evenings { Listing }
import ../../src/planning
import ../../src/rounds
import ./apart_panel { ApartPanel }
import ./evening_parts { EveningHeader }
import ./guest_list { GuestList }
import ./layout { Shell }
import ./round_controls { RoundControls }
import ./seating { SeatingHistory }

view DeskScreen(id: Text) at "/evenings/{id}/desk" in Shell {
  live listing = await Server.evenings.one(id)
  live guests = await Server.door.guests(id)
  live pairs = await Server.apart.pairs(id)
  live overview = await Server.rounds.overview(id)

  <EveningHeader listing={@listing}>
    if not @listing.stage.is_over() { <DeskMenu listing={@listing}/> }
  </EveningHeader>
  if @listing.stage.why_over() is some(reason) {
    <p class="alert">{reason}</p>
  } else {
    <RoundControls listing={@listing} overview={@overview}/>
  }
  <div class="with-aside">
    <div class="stack">
      <GuestList
        id={id}
        guests={@guests}
        tables={@listing.details.tables}
        is_over={@listing.stage.is_over()}
        has_genders={@listing.details.who_meets is :by_preference}
      />
      if not @listing.stage.is_over() { <ApartPanel id={id} guests={@guests} pairs={@pairs}/> }
    </div>
    <SeatingHistory key={@overview.rounds.size} rounds={@overview.rounds}/>
  </div>
}

view DeskMenu(listing: Listing) {
  <menus.Menu>
    view label() { "Manage" <Icon name={icons.chevron_down}/> }
    <menus.MenuLink href="/evenings/{listing.id}/display" target="_blank">
      "Open the room display"
    </menus.MenuLink>
    <menus.MenuLink href="/evenings/{listing.id}">"Open the sign-up page"</menus.MenuLink>
    <menus.MenuLink href="/evenings/{listing.id}/plan">"Change the plan"</menus.MenuLink>
    if listing.stage is :upcoming {
      <menus.MenuItem on.click={cancel(listing.id)}>"Cancel the evening"</menus.MenuItem>
    }
  </menus.Menu>
}

action cancel(id: Text) {
  skip if running

  detail = "Guests will see that it's canceled, but aren't emailed. This can't be undone."
  if await dialog.confirm(
    "Cancel this evening?",
    detail: detail,
    accept: "Cancel it",
    decline: "Keep it",
    is_destructive: true,
  ) {
    await Server.planning.cancel(id)
  }
}
