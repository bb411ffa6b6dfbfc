// The form for an agency's terms.
import calls { Edit }
import editing { Draft }
import form_state
import widgets/dialog
import ../rules/course { Service }
import ../rules/quote { Quote, Rates }
import ../state
import ./controls { Field, FormButtons, Measure }

// A new quote starts from the terms of `quote`, since agencies mostly differ in a few.
pub view QuoteForm(quote: Quote, is_new: Bool, on.close) {
  var id = if is_new { state.new_id() } else { quote.id }
  var draft = Draft.of(quote).preset((edit new) => if is_new { editing.enter(edit new.agency, "") })
  live title = if is_new { "New quote" } else { "Edit terms" }

  fn save(entered: Edit<Quote>) {
    saved = Quote { ..form_state.typed(entered), id: @id }
    state.change("Saved {saved.agency}.", plan => plan.save_quote(saved))
    on.close()
  }

  <dialog.AlertDialog aria-label={@title} class="roomy widest long-form" on.close={on.close()}>
    <h2>{@title}</h2>
    <form edits={edit @draft} key={@id} on.submit={save(form)}>
      <div class="stack fields">
        <label>"Agency" <input value={edit @draft.agency} autofocus/></label>
        <div class="pair terms-grid">
          <RateFields service={:interpreting} rates={edit @draft.interpreting}/>
          <RateFields service={:captioning} rates={edit @draft.captioning}/>
          <HoursFields quote={edit @draft}/>
          <BookingFields quote={edit @draft}/>
          <CancellationFields quote={edit @draft}/>
        </div>
      </div>
      <FormButtons save="Save terms" on.close={on.close()}/>
    </form>
  </dialog.AlertDialog>
}

view RateFields(service: Service, edit rates: Draft<Rates>) {
  <fieldset class="rates-{service.name}">
    <legend>"{service.label}, for each person"</legend>
    <Measure label="Hourly rate" unit="$">
      <input inputmode="decimal" value={edit @rates.hourly}/>
    </Measure>
    <Measure label="Evening rate" unit="$">
      <input inputmode="decimal" placeholder="none" value={edit @rates.evening}/>
    </Measure>
    <Measure label="Weekend rate" unit="$">
      <input inputmode="decimal" placeholder="none" value={edit @rates.weekend}/>
    </Measure>
    <Measure label="Long-stay rate" unit="$">
      <input inputmode="decimal" placeholder="none" value={edit @rates.long_stay}/>
    </Measure>
    <Measure label="Long-stay rate applies from" unit="min">
      <input inputmode="numeric" placeholder="never" value={edit @rates.long_stay_from}/>
    </Measure>
    <Measure label="Minimum booking" unit="min">
      <input inputmode="numeric" value={edit @rates.minimum}/>
    </Measure>
    <Measure label="Two people for a class over" unit="min">
      <input inputmode="numeric" placeholder="never" value={edit @rates.pair_over}/>
    </Measure>
    <Measure label="Preparation for a class" unit="min">
      <input inputmode="numeric" value={edit @rates.preparation}/>
    </Measure>
    <Measure label="Paid travel time" unit="min">
      <input inputmode="numeric" value={edit @rates.travel_time}/>
    </Measure>
    <Measure label="Travel fee" unit="$">
      <input inputmode="decimal" value={edit @rates.travel_fee}/>
    </Measure>
  </fieldset>
}

view HoursFields(edit quote: Draft<Quote>) {
  <fieldset class="whole-row">
    <legend>"Business hours"</legend>
    <div class="trio">
      <Field label="Business hours begin">
        <input type="time" value={edit @quote.business_hours.start} required/>
      </Field>
      <Field label="Business hours end">
        <input type="time" value={edit @quote.business_hours.end} required/>
      </Field>
      <Field label="A stay that crosses them">
        <select value={edit @quote.crossing}>
          <option value="split">"Billed split"</option>
          <option value="whole">"Billed whole"</option>
        </select>
      </Field>
    </div>
    <small class="muted">
      "The evening rate is for the time before and after them. Split, a stay pays it for just that part. Whole, it pays it throughout."
    </small>
  </fieldset>
}

view BookingFields(edit quote: Draft<Quote>) {
  <fieldset>
    <legend>"Bookings"</legend>
    <Measure label="Round up to the next" unit="min">
      <input inputmode="numeric" value={edit @quote.step} required/>
    </Measure>
    <Measure label="Longest break in a booking" unit="min">
      <input inputmode="numeric" value={edit @quote.longest_wait} required/>
    </Measure>
    <label>
      <input type="checkbox" checked={edit @quote.allows_joining}/>"Classes may share a booking"
    </label>
  </fieldset>
}

view CancellationFields(edit quote: Draft<Quote>) {
  <fieldset>
    <legend>"Cancellations"</legend>
    <Measure label="Free with notice of" unit="hours">
      <input inputmode="numeric" value={edit @quote.notice_hours} required/>
    </Measure>
    <Measure label="A late one is charged" unit="%">
      <input inputmode="numeric" value={edit @quote.late_percent} required/>
    </Measure>
    <label>
      <input type="checkbox" checked={edit @quote.notice_skips_weekends}/>
      "Weekends don't count as notice"
    </label>
  </fieldset>
}
