// What a guest sees once the evening has ended.
import ../../src/chats { Chat }
import ../../src/matches { Match }
import ./guest_parts { ChoiceIcon, ContactLines, Tag }

pub view Results(chats: List<Chat>) {
  live others = chats.filter(chat => chat.matched is none)
  live match_count = chats.size - @others.size

  <div class="verdict night dark stack" role="status">
    <p class="eyebrow">"The evening has ended"</p>
    if @match_count > 0 {
      <h2>"You have {@match_count.with_noun("match", "matches")}"</h2>
      <p class="muted">"The interest is mutual, so go on and say hello."</p>
    } else if chats.is_empty() {
      <h2>"You didn't have any chats"</h2>
    } else {
      <h2>"No matches this time"</h2>
      <p class="muted">
        "A few minutes isn't long, and every room is different. Thank you for coming."
      </p>
    }
  </div>
  if @match_count > 0 {
    <div class="matches">
      for chat in chats key chat.id.round {
        if chat.matched is some(matched) { <MatchCard chat={chat} matched={matched}/> }
      }
    </div>
  }
  if not @others.is_empty() {
    <details>
      <summary>"Your other cards ({@others.size})"</summary>
      <p class="muted">
        "They may have ticked something else, or left the card blank. We never say which, and they aren't told what you ticked."
      </p>
      <ul class="list">
        for chat in @others key chat.id.round { <OtherCard chat={chat}/> }
      </ul>
    </details>
  }
}

view MatchCard(chat: Chat, matched: Match) {
  <article class="card stack interest-{matched.interest.name}">
    <p class="interest">
      <ChoiceIcon choice={matched.interest}/>
      if matched.interest is :both {
        "You both ticked romance and friendship"
      } else {
        "You both ticked {matched.interest.name}"
      }
    </p>
    <Tag tag={chat.partner}/>
    <WhereYouMet chat={chat}/>
    <ContactLines
      contact={matched.contact}
      if_blank="{chat.partner.name} hasn't shared any contact details."
    />
    if not chat.note.is_blank() { <p class="note muted">"Your note: {chat.note}"</p> }
  </article>
}

view OtherCard(chat: Chat) {
  <li>
    <div>
      <b>{chat.partner.name}</b>
      <WhereYouMet chat={chat}/>
      if not chat.note.is_blank() { <small class="note">{chat.note}</small> }
    </div>
    <span class="muted">
      if chat.choice is some(choice) { "You ticked {choice.name}" } else { "You left it blank" }
    </span>
  </li>
}

// This helps a guest recall which of two namesakes is which.
view WhereYouMet(chat: Chat) {
  <small class="muted">"Round {chat.id.round}, table {chat.table_number}"</small>
}
