// The parts that describe an evening on several screens.
import locale
import ../../share/stages { Stage }
import ../../src/evenings { Listing }
import ../../src/rows { WhoMeets }

// The top of an evening's screen. Its children are the buttons.
pub view EveningHeader(listing: Listing, children: view()) {
  live details = listing.details

  <title>{@details.title}</title>
  <header>
    <hgroup>
      <h1>{@details.title}</h1>
      <p>
        "{locale.date(@details.date, :full)} · {locale.time(@details.starts)} · {@details.venue}"
      </p>
      <p>"Who meets whom: {label_of(@details.who_meets)}"</p>
    </hgroup>
    children()
  </header>
}

pub table label_of(who_meets: WhoMeets) -> Str {
  :everyone      => "Everyone"
  :by_preference => "By preference"
}

pub view StageBadge(stage: Stage) {
  match stage {
    :upcoming => {}
    :under_way => <span class="badge success">"Under way"</span>
    :last_call => <span class="badge warning">"Last call"</span>
    :ended => <span class="badge">"Ended"</span>
    :canceled => <span class="badge danger">"Canceled"</span>
  }
}
