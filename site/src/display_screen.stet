// The current round, large enough for a projector. It helps guests whose phones have died, too.
import browser
import ../../src/evenings
import ../../src/rounds { Round }
import ./countdown { Countdown }
import ./layout { Layout }
import ./seating { FloorPlan }

view DisplayScreen(id: Text) at "/evenings/{id}/display" in Layout {
  live listing = await Server.evenings.one(id)
  live overview = await Server.rounds.overview(id)

  task live { await Server.follow_changes() }

  <title>{@listing.details.title}</title>
  <main class="display night dark">
    <a class="eyebrow" href="/evenings/{id}/desk">{@listing.details.title}</a>
    match @listing.stage {
      :under_way => if @overview.rounds.last() is some(round) {
        <div class="headline">
          <h1>"Round {round.number}"</h1>
          if @listing.round_ends is some(ends) { <Countdown ends={ends}/> }
        </div>
        <FittedFloorPlan round={round}/>
      }
      :upcoming => <Announcement
        title="Welcome"
        text="Check in with {@listing.host_name} to get a table."
      />
      :last_call => <Announcement
        title="Last call"
        text="Finish your cards before the evening ends."
      />
      :ended => <Announcement title="Thank you for coming" text="Your results are on your phone."/>
      :canceled => <Announcement title="Canceled" text="This evening isn't going ahead."/>
    }
  </main>
}

// Nobody can scroll a projector, so the plan shrinks until it fits. It has to be measured, since
// its height depends on how the names wrap.
view FittedFloorPlan(round: Round) {
  var percent = 100

  task fit {
    restart on round

    loop {
      for step in reverse 10..=50 {
        @percent = 2 * step
        await next_draw()
        if height_of(document.element("#plan")) <= height_of(document.element("#space")) { break }
      }

      await Window.wait_for(["resize"])
    }
  }

  <div id="space">
    <div id="plan" style.font-size="{@percent}%"><FloorPlan round={round}/></div>
  </div>
}

// This isn't rounded, since a zoomed window is seldom a whole number of pixels high.
fn height_of(element: Element) -> F64 { element.get_bounding_client_rect().height }

view Announcement(title: Str, text: Str) {
  <div class="announcement"><h1>{title}</h1><p class="muted">{text}</p></div>
}
