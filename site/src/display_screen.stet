// The current round, large enough for a projector. It helps guests whose phones have died, too.
import ../../src/evenings
import ../../src/rounds
import ./countdown { Countdown }
import ./layout { Layout }
import ./seating { FloorPlan }

view DisplayScreen(id: Text) at "/evenings/{id}/display" in Layout {
  live listing = await Server.evenings.one(id)
  live overview = await Server.rounds.overview(id)

  task live { await Server.follow_changes() }

  <title>{@listing.details.title}</title>
  <main class="display night dark">
    <a class="eyebrow" href="/evenings/{id}/desk">{@listing.details.title}</a>
    match @listing.stage {
      :under_way => if @overview.rounds.last() is some(round) {
        <div class="headline">
          <h1>"Round {round.number}"</h1>
          if @listing.round_ends is some(ends) { <Countdown ends={ends}/> }
        </div>
        <FloorPlan round={round}/>
      }
      :upcoming => <Announcement
        title="Welcome"
        text="Check in with {@listing.host_name} to get a table."
      />
      :last_call => <Announcement
        title="Last call"
        text="Finish your cards before the evening ends."
      />
      :ended => <Announcement title="Thank you for coming" text="Your results are on your phone."/>
      :canceled => <Announcement title="Canceled" text="This evening isn't going ahead."/>
    }
  </main>
}

view Announcement(title: Str, text: Str) {
  <div class="announcement"><h1>{title}</h1><p class="muted">{text}</p></div>
}
