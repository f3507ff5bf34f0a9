// The forms for a guest's name tag and contact details.
import editing { Draft }
import ../../src/evenings { Listing }
import ../../src/rows { Contact, NameTag }
import ../../src/tickets { SignUp }
import ./answer_forms { AnswerFields, FullGenders }
import ./layout { EditDialog, Field }

pub view SignUpForm(listing: Listing) {
  var draft = Draft<SignUp>.blank()

  <form
    class="card"
    edits={edit @draft}
    key={listing.id}
    data-never-store=""
    on.submit={await Server.tickets.sign_up(listing.id, form)}
  >
    <FullGenders genders={listing.full_genders}/>
    <hgroup>
      <h2>"Your name tag"</h2>
      <p>
        "The host and those you sit with see this, and the name may go up on the room's seating plan."
      </p>
    </hgroup>
    <TagFields tag={edit @draft.tag}/>
    if listing.details.who_meets is :by_preference {
      <AnswerFields gender={edit @draft.gender} wishes={edit @draft.wishes}/>
    }
    <hgroup>
      <h2>"For your matches"</h2>
      <p>"Nobody else sees these. Fill in only what you'd like to share."</p>
    </hgroup>
    <ContactFields contact={edit @draft.contact}/>
    <footer><button class="primary">"Sign up"</button></footer>
  </form>
}

pub view TagEditor(id: Text, saved: NameTag, on.close) {
  var draft = Draft.of(saved)

  <EditDialog
    label="Your name tag"
    edits={edit @draft}
    key={id}
    on.submit={
      await Server.tickets.change_tag(id, form)
      on.close()
    }
    on.close={on.close()}
  >
    <h2>"Your name tag"</h2>
    <TagFields tag={edit @draft}/>
  </EditDialog>
}

pub view ContactEditor(id: Text, saved: Contact, on.close) {
  var draft = Draft.of(saved)

  <EditDialog
    label="For your matches"
    edits={edit @draft}
    key={id}
    data-never-store=""
    on.submit={
      await Server.tickets.change_contact(id, form)
      on.close()
    }
    on.close={on.close()}
  >
    <h2>"For your matches"</h2>
    <ContactFields contact={edit @draft}/>
  </EditDialog>
}

view TagFields(edit tag: Draft<NameTag>) {
  <Field label="First name or nickname" value={edit @tag.name} required autocomplete="given-name"/>
  <Field label="A line about you" value={edit @tag.about} placeholder="Ask me about sourdough"/>
}

view ContactFields(edit contact: Draft<Contact>) {
  <div class="fields">
    <Field label="Email to share" type="email" value={edit @contact.email} autocomplete="off"/>
    <Field label="Phone to share" type="tel" value={edit @contact.phone} autocomplete="off"/>
  </div>
  <Field
    label="Another way to reach you"
    value={edit @contact.other}
    placeholder="A handle or a profile"
  />
}
