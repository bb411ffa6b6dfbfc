// Small pieces that the forms and lists share.
import icons { Icon }
import locale
import text_search
import widgets/combobox
import ../rules/notice { Verdict }

pub view IconButton(icon: icons.Drawing, label: Str, ...button) {
  <button type="button" class="ghost icon" aria-label={label} data-tip={label} ...>
    <Icon name={icon}/>
  </button>
}

pub view FormButtons(save: Str, on.close) {
  <footer>
    <button type="button" on.click={on.close()}>"Discard"</button>
    <button class="primary">{save}</button>
  </footer>
}

// A field's message goes after its label, so this keeps the two in one cell of a grid.
pub view Field(label: Str, children: view()) {
  <div class="field"><label>{label} children()</label></div>
}

// A text field that offers what has been entered before, so that names are spelled alike.
pub view SuggestingField(
  label: Str,
  typed: Str,
  known: [Text],
  on.enter: Text,
  ...combobox.Combobox,
) {
  live options = suggestions(known, typed)

  <Field label={label}>
    <combobox.Combobox
      aria-label={label}
      text={typed}
      options={@options}
      on.input={on.enter(value)}
      on.pick={on.enter(value)}
      ...
    >
      view row(option) { {option} }
    </combobox.Combobox>
  </Field>
}

fn suggestions(known: [Text], typed: Str) -> List<Text> {
  var found = List<Text>()
  for name in known {
    if name.is_blank() or name == typed or found.has(name) { continue }
    if text_search.contains(name, typed) { found.push(name) }
  }

  locale.sort_by(edit found, name => name)
  found
}

// A short number field, between its label and its unit.
pub view Measure(label: Str, unit: Str, children: view()) {
  <label class="measure">
    <span>{label}</span>
    <span class="input">children() <span class="muted">{unit}</span></span>
  </label>
}

pub view VerdictBadge(verdict: Verdict) {
  <span class="badge" class.success={verdict == :in_time} class.danger={verdict != :in_time}>
    {verdict.label}
  </span>
}
