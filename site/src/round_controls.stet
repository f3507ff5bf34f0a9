// The top of the host's desk: where the evening has got to, and the buttons that move it on.
import calls
import widgets/dialog
import ../../src/evenings { Listing }
import ../../src/rounds { Overview }
import ./countdown { Countdown }

pub view RoundControls(listing: Listing, overview: Overview) {
  live round = overview.progress.round
  live stage = overview.progress.stage
  live decision = calls.deciding_on(overview.progress)

  fn start_round() {
    if await may_move_on(listing) { await Server.rounds.start(@decision.seen) }
  }

  fn make_last_call() {
    if await may_move_on(listing) { await Server.rounds.last_call(@decision.seen) }
  }

  fn end_evening() {
    detail = "Cards close and guests see their matches. This can't be undone."
    if await dialog.confirm(
      "End the evening?",
      detail: detail,
      accept: "End it",
      decline: "Not yet",
    ) {
      await Server.rounds.end(@decision.seen)
    }
  }

  <div class="controls night dark">
    <div class="stack">
      <h2>
        match @stage {
          :upcoming => "Doors open"
          :last_call => "Last call"
          else => "Round {@round}"
        }
      </h2>
      if listing.round_ends is some(ends) { <p class="time"><Countdown ends={ends}/></p> }
      <p class="muted">
        if @stage is :last_call {
          "Guests are being reminded of their blank cards. Give them a few minutes."
        } else {
          {forecast(overview)}
        }
      </p>
    </div>
    <div class="row">
      <button
        class.glow={@stage is not :last_call}
        disabled={overview.next_tables == 0}
        on.click={await start_round()}
      >
        "Start round {@round + 1}"
      </button>
      if @stage is :under_way {
        <button on.click={await make_last_call()}>"Make the last call"</button>
      } else if @stage is :last_call {
        <button class="glow" on.click={await end_evening()}>"End the evening"</button>
      }
    </div>
  </div>
}

// A round can't be undone, so a press that cuts one short has to be confirmed.
pub fn may_move_on(listing: Listing) -> Bool {
  claim if succeeds and result and listing.round_ends is some(due) {
    dialog.confirm returned true or any Clock.now() returned now { now >= due }
  }

  ends = listing.round_ends else return true
  if Clock.now() >= ends { return true }
  question = "Round {listing.round} still has time left. Move on?"
  await dialog.confirm(question, accept: "Move on", decline: "Wait")
}

fn forecast(overview: Overview) -> Text {
  if overview.here < 2 { return "Check in at least two guests to start a round." }
  if overview.next_tables == 0 { return "There are no new pairs to seat." }
  tables = overview.next_tables.with_noun("table", "tables")
  spare = overview.here - 2 * overview.next_tables
  if spare == 0 {
    "Next round: {tables}, with a seat for everyone."
  } else {
    "Next round: {tables}, with {spare} sitting out."
  }
}
