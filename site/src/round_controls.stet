// The top of the host's desk: where the evening has got to, and the buttons that move it on.
import calls
import widgets/dialog
import ../../src/evenings { Listing }
import ../../src/rounds { Overview }
import ./countdown { Countdown }

pub view RoundControls(listing: Listing, overview: Overview) {
  live round = overview.progress.round
  live decision = calls.deciding_on(overview.progress)

  // A round can't be undone, so a press that cuts the last one short has to be confirmed.
  fn start_round() {
    if listing.round_ends is some(ends) and Clock.now() < ends {
      question = "Round {@round} still has time left. Move on?"
      if not await dialog.confirm(question, accept: "Move on", decline: "Wait") { return }
    }

    await Server.rounds.start(@decision.seen)
  }

  <div class="controls night dark">
    <div class="stack">
      <h2>
        if @round == 0 { "Doors open" } else { "Round {@round}" }
      </h2>
      if listing.round_ends is some(ends) { <p class="time"><Countdown ends={ends}/></p> }
      <p class="muted">{forecast(overview)}</p>
    </div>
    <div class="row">
      <button class="glow" disabled={overview.next_tables == 0} on.click={await start_round()}>
        "Start round {@round + 1}"
      </button>
    </div>
  </div>
}

fn forecast(overview: Overview) -> Text {
  if overview.here < 2 { return "Check in at least two guests to start a round." }
  if overview.next_tables == 0 { return "Everyone who is here has already met." }
  tables = overview.next_tables.with_noun("table", "tables")
  spare = overview.here - 2 * overview.next_tables
  if spare == 0 {
    "Next round: {tables}, with a seat for everyone."
  } else {
    "Next round: {tables}, with {spare} sitting out."
  }
}
