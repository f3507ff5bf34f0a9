// The host's form for a new evening, or for a change of plan.
import editing { Draft }
import router
import ../../src/planning
import ../../src/rows { Details, WhoMeets }
import ./evening_parts { label_of }
import ./layout { Field, SaveOrCancel, Shell }

view PlanScreen() at "/plan" in Shell {
  live may_plan = await Server.planning.may_plan()
  var draft = Draft<Details>.blank()

  <title>"Plan an evening"</title>
  <h1>"Plan an evening"</h1>
  if not @may_plan {
    <p class="alert">"Only a host can plan an evening. An admin can make you one."</p>
    return
  }
  <form
    class="card form-width"
    edits={edit @draft}
    key={1}
    on.submit={
      id = await Server.planning.plan(form)
      router.push("/evenings/{id}/desk")
    }
  >
    <DetailsFields details={edit @draft}/>
    <footer><button class="primary">"Open for sign-ups"</button></footer>
  </form>
}

view ChangePlanScreen(id: Text) at "/evenings/{id}/plan" in Shell {
  live saved = await Server.planning.current(id)
  var draft = Draft.of(@saved)

  <title>"Change the plan"</title>
  <h1>"Change the plan"</h1>
  <form
    class="card form-width"
    edits={edit @draft}
    key={id}
    on.submit={
      await Server.planning.change(id, form)
      router.push("/evenings/{id}/desk")
    }
  >
    <DetailsFields details={edit @draft}/>
    <SaveOrCancel on.cancel={router.push("/evenings/{id}/desk")}/>
  </form>
}

view DetailsFields(edit details: Draft<Details>) {
  <Field label="Title" value={edit @details.title} required/>
  <Field label="Venue" value={edit @details.venue} required/>
  <div class="fields">
    <Field label="Date" type="date" value={edit @details.date} required/>
    <Field label="Starts at" type="time" value={edit @details.starts} required/>
  </div>
  <div class="fields">
    <Field label="Places" type="number" value={edit @details.places} required/>
    <Field label="Tables for two" type="number" value={edit @details.tables} required/>
    <Field label="Minutes per chat" type="number" value={edit @details.chat_minutes} required/>
  </div>
  <p class="muted">"If there are more guests than seats, they take turns sitting out."</p>
  <fieldset name="who_meets">
    <legend>"Who meets whom"</legend>
    for choice in WhoMeets.all key choice {
      <label>
        <input type="radio" value={choice} checked={edit @details.who_meets}/>
        {label_of(choice)}
      </label>
    }
    <small class="muted">
      "By preference, guests give their gender and who they'd like to meet. This can't change while anyone is signed up."
    </small>
  </fieldset>
  if @details.who_meets.value() is some(:by_preference) {
    <div class="fields">
      <Field label="Limit for women" type="number" value={edit @details.limits.women}/>
      <Field label="Limit for men" type="number" value={edit @details.limits.men}/>
      <Field label="Limit for non-binary" type="number" value={edit @details.limits.non_binary}/>
    </div>
    <p class="muted">"A limit adds no places to the evening. Leave it blank for no limit."</p>
  }
  <div>
    <label>
      "What guests should know" <textarea rows="4" value={edit @details.description}></textarea>
    </label>
  </div>
}
