// The form for a term's name and dates.
import calls { Edit }
import editing { Draft }
import form_state
import widgets/dialog
import ../rules/term { Term }
import ./controls { Field, FormButtons }

// The caller closes it once the term is saved.
pub view TermForm(title: Str, term: Term?, note: Str = "", on.save: Term, on.close) {
  var draft = Draft.of(term)

  // The wait brings a refusal back to the form, which shows it.
  fn save(entered: Edit<Term?>) { await on.save(form_state.typed(entered) else return) }

  <dialog.AlertDialog aria-label={title} on.close={on.close()}>
    <h2>{title}</h2>
    <form edits={edit @draft} key="term" on.submit={await save(form)}>
      <Field label="Term name">
        <input value={edit @draft.name} placeholder="Fall 2027" required autofocus/>
      </Field>
      <div class="trio">
        <Field label="First day"><input type="date" value={edit @draft.first}/></Field>
        <Field label="Last day"><input type="date" value={edit @draft.last}/></Field>
      </div>
      <small class="muted">"Include exam week, if you'll be booking people for it. {note}"</small>
      <FormButtons save="Save term" on.close={on.close()}/>
    </form>
  </dialog.AlertDialog>
}
