// Who sat where, for the host.
import locale
import widgets/tabs
import ../../src/rounds { Round }

// The seating of each round so far. It opens at the latest.
pub view SeatingHistory(rounds: List<Round>) {
  var number: Int = rounds.size

  <div class="stack">
    <h2>
      if rounds.is_empty() { "Seating" } else { "Seating in round {@number}" }
    </h2>
    if rounds.get(@number - 1) is some(round) {
      <tabs.Tabs
        id="rounds"
        aria-label="Rounds"
        items={rounds.map(it => it.number)}
        selected={@number}
        on.select={@number = value}
      >
        view label(tab) { <span class="sr-only">"Round "</span>"{tab}" }
      </tabs.Tabs>
      <tabs.Panel id="rounds"><FloorPlan round={round}/></tabs.Panel>
    } else {
      <p class="empty">"Each round's tables will show here."</p>
    }
  </div>
}

pub view FloorPlan(round: Round) {
  <ol class="floor">
    for seating in round.tables {
      <li>
        <span>{seating.first}</span>
        <b>
          <span class="sr-only">" at table "</span>
          "{seating.table_number}"
          <span class="sr-only">" with "</span>
        </b>
        <span>{seating.second}</span>
      </li>
    }
  </ol>
  if not round.sitting_out.is_empty() {
    <p class="bench muted">"Sitting out: {locale.list(round.sitting_out)}"</p>
  }
}
