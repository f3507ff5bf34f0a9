// The questions that an evening asks if it's by preference.
import editing { Draft }
import locale
import ../../share/genders { Gender, Wishes }
import ../../src/tickets
import ./layout { EditDialog }

pub view AnswerFields(edit gender: Draft<Gender?>, edit wishes: Draft<Wishes?>) {
  <h2>"For the seating"</h2>
  <GenderGroup>
    view radio(choice) {
      <input type="radio" value={choice} checked={edit @gender}/>
    }
  </GenderGroup>
  <WishesGroup
    women={edit @wishes.women}
    men={edit @wishes.men}
    non_binary={edit @wishes.non_binary}
  />
}

pub view GenderEditor(id: Text, saved: Gender, full_genders: List<Gender>, on.close) {
  var draft = Draft.of(saved)

  <EditDialog
    label="Your gender"
    edits={edit @draft}
    key={id}
    data-never-store=""
    on.submit={
      await Server.tickets.change_gender(id, form)
      on.close()
    }
    on.close={on.close()}
  >
    <FullGenders genders={full_genders}/>
    <GenderGroup>
      view radio(choice) {
        <input type="radio" value={choice} checked={edit @draft}/>
      }
    </GenderGroup>
  </EditDialog>
}

pub view WishesEditor(id: Text, saved: Wishes, on.close) {
  var draft = Draft.of(saved)

  <EditDialog
    label="Who you'd like to meet"
    edits={edit @draft}
    key={id}
    data-never-store=""
    on.submit={
      await Server.tickets.change_wishes(id, form)
      on.close()
    }
    on.close={on.close()}
  >
    <WishesGroup
      women={edit @draft.women}
      men={edit @draft.men}
      non_binary={edit @draft.non_binary}
    />
    <p class="muted">"A change counts from the next round."</p>
  </EditDialog>
}

pub view FullGenders(genders: List<Gender>) {
  if not genders.is_empty() {
    <p class="alert warning">
      "The places for {locale.list(genders.map(gender => Text(gender.plural)))} are full."
    </p>
  }
}

// Neither group takes a whole draft, since the sign-up form's is of an optional and an editor's
// isn't. So the caller ties each radio button to its own.
view GenderGroup(radio: view(Gender)) {
  <fieldset name="gender">
    <legend>"Your gender"</legend>
    for choice in Gender.all key choice {
      <label>radio(choice){choice.label}</label>
    }
    <small class="muted">
      "The host and the admins see this. Other guests don't, though whoever sits with you knows that it's one they asked to meet."
    </small>
  </fieldset>
}

view WishesGroup(edit women: Draft<Bool>, edit men: Draft<Bool>, edit non_binary: Draft<Bool>) {
  <fieldset name="wishes">
    <legend>"Who you'd like to meet"</legend>
    <label><input type="checkbox" checked={edit @women}/>{Gender.woman.heading}</label>
    <label><input type="checkbox" checked={edit @men}/>{Gender.man.heading}</label>
    <label><input type="checkbox" checked={edit @non_binary}/>{Gender.non_binary.heading}</label>
    <small class="muted">
      "Only you see this, not even the host. But the host and other guests may work some of it out from the seating, the forecast of the next round, or being told that there's nobody new to meet."
    </small>
  </fieldset>
}
