// A guest's cards, while they can still be changed.
import editing { Draft }
import icons { Icon }
import widgets/dialog
import ../../src/chats { Chat }
import ../../src/rows { Choice }
import ./guest_parts { ChoiceIcon, Tag }
import ./layout { SaveOrCancel }

pub view Cards(chats: List<Chat>, round: Int, is_last_call: Bool) {
  live filled = chats.count(chat => chat.choice is not none)

  <hgroup>
    <h2>"Your cards"</h2>
    <p>"{@filled} of {chats.size} filled in. Nobody else sees them, not even the host."</p>
  </hgroup>
  for chat in chats.reversed() key chat.id.round {
    <ChatCard chat={chat} round={round} is_last_call={is_last_call}/>
  }
}

// Whoever is across the table may see the phone. So at each round, their card and any with a tick
// or a note start face down. That also keeps a new card's buttons from arriving under a finger.
view ChatCard(chat: Chat, round: Int, is_last_call: Bool) {
  var opened_in: Int? = none
  var is_writing = false
  live name = chat.partner.name
  live choice: Choice? = if Server.chats.tick.pending_for(chat.id) is some(sent) {
    sent.choice
  } else {
    chat.choice
  }

  live is_due = chat.id.round < round or is_last_call
  live stays_face_up = @is_due and @choice is none and chat.note.is_blank()
  live is_face_up = @stays_face_up or @opened_in == round

  <article class="card stack" aria-label="Your card for {@name}">
    <div class="heading">
      <Tag tag={chat.partner}/>
      <small class="muted">"Round {chat.id.round}"<br/>"Table {chat.table_number}"</small>
    </div>
    if @is_face_up {
      <Choices
        name={@name}
        chosen={@choice}
        on.choose={
          @opened_in = round
          Server.chats.tick(chat.id, value)
        }
      />
      if not chat.note.is_blank() { <p class="note">{chat.note}</p> }
    }
    <div class="row">
      if @is_face_up {
        <button
          class="ghost"
          aria-label="Note about {@name}"
          on.click={
            @opened_in = round
            @is_writing = true
          }
        >
          <Icon name={icons.pencil}/>"Note to self"
        </button>
      } else if @choice is none {
        <span class="status warning">
          if @is_due { "Not ticked yet" } else { "For after your chat" }
        </span>
      } else {
        <span class="status success">"Filled in"</span>
      }
      if not @stays_face_up {
        verb = if @is_face_up { "Hide" } else { "Open" }
        <button
          class="ghost end"
          aria-label="{verb} card for {@name}"
          on.click={@opened_in = if @is_face_up { none } else { round }}
        >
          <Icon name={if @is_face_up { icons.eye_off } else { icons.eye }}/>"{verb} card"
        </button>
      }
    </div>
  </article>
  if @is_writing { <NoteEditor chat={chat} on.close={@is_writing = false}/> }
}

view Choices(name: Str, chosen: Choice?, on.choose: Choice) {
  <div class="choices">
    for choice in Choice.all key choice {
      <button
        class="interest-{choice.name}"
        aria-label="{name}: {choice.name}"
        aria-pressed={chosen == choice}
        on.click={on.choose(choice)}
      >
        <ChoiceIcon choice={choice}/>{label_of(choice)}
      </button>
    }
  </div>
}

table label_of(choice: Choice) -> Str {
  :romance    => "Romance"
  :friendship => "Friendship"
  :both       => "Both"
  :neither    => "Neither"
}

view NoteEditor(chat: Chat, on.close) {
  var draft = Draft.of(chat.note)

  <dialog.Dialog aria-label="Note to self" on.close={on.close()}>
    <form
      edits={edit @draft}
      key={chat.id.round}
      data-never-store=""
      on.submit={
        await Server.chats.write_note(chat.id, form)
        on.close()
      }
    >
      <h2>"Note to self"</h2>
      <div>
        <label>
          "What will remind you of {chat.partner.name}?"
          <textarea rows="3" value={edit @draft} autofocus></textarea>
        </label>
      </div>
      <SaveOrCancel on.cancel={on.close()}/>
    </form>
  </dialog.Dialog>
}
