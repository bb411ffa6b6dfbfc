// The form for a class and its meeting pattern.
import calls { Edit }
import editing { Draft }
import form_state
import widgets/dialog
import ../rules/course { Course, Service, Weekday }
import ../rules/routes { dropped_walks }
import ../state
import ./controls { Field, FormButtons, SuggestingField }
import ./words { staffing }

// With no `saved` class, it adds one.
pub view ClassForm(saved: Course?, on.close) {
  var id = state.new_id()
  var draft = Draft.of(saved).preset((edit new) => if saved is none { new.id.set(@id) })
  live title = if saved is none { "New class" } else { "Edit class" }
  live courses = state.plan.courses

  fn save(entered: Edit<Course?>) {
    course = form_state.typed(entered) else return
    is_new = saved is none
    state.change("Saved {course.name}.", plan => {
      if is_new { plan.add_or_update_course(course) } else { plan.update_course(course) }
    })

    on.close()
  }

  <dialog.AlertDialog aria-label={@title} class="roomy" on.close={on.close()}>
    <h2>{@title}</h2>
    <form edits={edit @draft} key={@id} on.submit={save(form)}>
      <div class="pair">
        <Field label="Class name"><input value={edit @draft.name} autofocus/></Field>
        <SuggestingField
          label="Building"
          typed={@draft.building.text()}
          form-part={edit @draft.building}
          on.enter={editing.enter(edit @draft.building, value)}
          known={@courses.map(it => it.building)}
        />
        <SuggestingField
          label="Student (optional)"
          typed={@draft.student.text()}
          form-part={edit @draft.student}
          on.enter={editing.enter(edit @draft.student, value)}
          known={@courses.map(it => it.student)}
        />
        <Field label="Service">
          <select value={edit @draft.service}>
            for service in Service.all { <option value={service.name}>{service.label}</option> }
          </select>
        </Field>
      </div>
      if @draft.value() is some(course) { <WalkWarning course={course}/> }
      <fieldset name="days" class="weekdays">
        <legend>"Meets on"</legend>
        for day in Weekday.all {
          <label>
            <input type="checkbox" value={day.name} checked={edit @draft.days}/>{day.short}
          </label>
        }
      </fieldset>
      <div class="trio">
        <Field label="Starts"><input type="time" value={edit @draft.start}/></Field>
        <Field label="Ends"><input type="time" value={edit @draft.end}/></Field>
        <Field label="Repeats">
          <select value={edit @draft.rhythm}>
            <option value="weekly">"Every week"</option>
            <option value="alternate_weeks">"Every other week"</option>
          </select>
        </Field>
      </div>
      <div class="pair">
        <Field label="First date (optional)"><input type="date" value={edit @draft.first}/></Field>
        <Field label="Last date (optional)"><input type="date" value={edit @draft.last}/></Field>
        <small class="muted whole-row">
          "Leave these blank for the whole term. For an exam or another single meeting, give the same date twice."
        </small>
      </div>
      <div class="pair">
        <label>
          <input type="checkbox" checked={edit @draft.needs_preparation}/>"Needs preparation"
        </label>
        <label>
          <input type="checkbox" checked={edit @draft.is_always_paired}/>
          "Needs two people, however short"
        </label>
      </div>
      if @draft.value() is some(course) { <Outcome course={course}/> }
      <FormButtons save="Save class" on.close={on.close()}/>
    </form>
  </dialog.AlertDialog>
}

view Outcome(course: Course) {
  live count = course.dates(state.plan.term).size

  <p class="alert" class.warning={@count == 0} role="status">
    if @count == 0 {
      "This class never meets in the term. Check its days and dates."
    } else {
      "{@count.with_noun("meeting", "meetings")}, with {staffing(course, state.quote)} at each."
    }
  </p>
}

// The page can't tell a respelling from a move, so it only warns.
view WalkWarning(course: Course) {
  live walks = dropped_walks(course, state.plan)
  live usual = state.plan.campus.between_buildings.with_noun("minute", "minutes")

  if not @walks.is_empty() {
    <div class="alert warning dropped-walks" role="status">
      for walk in @walks {
        timed = walk.minutes.with_noun("minute", "minutes")
        <p>
          "The walk between {walk.from} and {walk.to} is timed at {timed}. From {course.building}, it would take the usual {@usual}."
        </p>
      }
      <p>"To keep a time, save the class and then enter it under Walking times."</p>
    </div>
  }
}
