// The host's form for a new evening, or for a change of plan.
import editing { Draft }
import router
import ../../src/planning
import ../../src/rows { Details }
import ./layout { Field, SaveOrCancel, Shell }

view PlanScreen() at "/plan" in Shell {
  live may_plan = await Server.planning.may_plan()
  var draft = Draft<Details>.blank()

  <title>"Plan an evening"</title>
  <h1>"Plan an evening"</h1>
  if not @may_plan {
    <p class="alert">"Only a host can plan an evening. An admin can make you one."</p>
    return
  }
  <form
    class="card form-width"
    edits={edit @draft}
    key={1}
    on.submit={
      id = await Server.planning.plan(form)
      router.push("/evenings/{id}/desk")
    }
  >
    <DetailsFields details={edit @draft}/>
    <footer><button class="primary">"Open for sign-ups"</button></footer>
  </form>
}

view ChangePlanScreen(id: Text) at "/evenings/{id}/plan" in Shell {
  live saved = await Server.planning.current(id)
  var draft = Draft.of(@saved)

  <title>"Change the plan"</title>
  <h1>"Change the plan"</h1>
  <form
    class="card form-width"
    edits={edit @draft}
    key={id}
    on.submit={
      await Server.planning.change(id, form)
      router.push("/evenings/{id}/desk")
    }
  >
    <DetailsFields details={edit @draft}/>
    <SaveOrCancel on.cancel={router.push("/evenings/{id}/desk")}/>
  </form>
}

view DetailsFields(edit details: Draft<Details>) {
  <Field label="Title" value={edit @details.title} required/>
  <Field label="Venue" value={edit @details.venue} required/>
  <div class="fields">
    <Field label="Date" type="date" value={edit @details.date} required/>
    <Field label="Starts at" type="time" value={edit @details.starts} required/>
  </div>
  <div class="fields">
    <Field label="Places" type="number" value={edit @details.places} required/>
    <Field label="Tables for two" type="number" value={edit @details.tables} required/>
    <Field label="Minutes per chat" type="number" value={edit @details.chat_minutes} required/>
  </div>
  <p class="muted">"If there are more guests than seats, they take turns sitting out."</p>
  <div>
    <label>
      "What guests should know" <textarea rows="4" value={edit @details.description}></textarea>
    </label>
  </div>
}
