// Starting a new term, and keeping a term in a file.
import browser
import icons { Icon }
import json
import uploads
import widgets/dialog
import widgets/menus { MenuItem }
import ../navigation
import ../rules/example { example_plan }
import ../rules/plan { Plan }
import ../rules/term { Term }
import ../state
import ./term_form { TermForm }

type Asking = nothing | new_term | file

var asking = Asking.nothing

pub fn ask_for_new_term() { @asking = :new_term }

fn start(term: Term) {
  state.replace_plan("Started {term.name}.", state.plan.for_new_term(term))
  @asking = :nothing
  navigation.go_to(:estimate)
}

fn save_copy() {
  Files.download(File([json.encode(state.plan)], "{state.plan.term.name}.json"))
}

pub view FileMenu() {
  <menus.Menu class="ghost">
    view label() { "File" <Icon name={icons.chevron_down}/> }
    <MenuItem on.click={ask_for_new_term()}>"Start a new term…"</MenuItem>
    <MenuItem on.click={save_copy()}>"Save a copy"</MenuItem>
    <MenuItem on.click={@asking = :file}>"Open a saved copy…"</MenuItem>
  </menus.Menu>
}

pub view FileDialogs() {
  live warning = if state.plan == example_plan() {
    "This replaces the example."
  } else if state.plan.is_example {
    "This replaces {state.plan.term.name}, apart from the quotes and walking times that you entered. To keep it, save a copy first."
  } else {
    "This replaces {state.plan.term.name}, apart from its quotes and walking times. To keep it, save a copy first."
  }

  match @asking {
    :nothing => {}
    :new_term => <TermForm
      title="New term"
      term={none}
      note={@warning}
      on.save={start(value)}
      on.close={@asking = :nothing}
    />
    :file => <OpenDialog/>
  }
}

view OpenDialog() {
  var was_refused = false

  action open(file: File) {
    restart if running

    if await Files.read_text(file) is some(text) and json.try_decode<Plan>(text) is some(plan) {
      state.replace_plan("Opened {plan.term.name}.", plan)
      @asking = :nothing
    } else {
      @was_refused = true
    }
  }

  <dialog.Dialog aria-label="Open a saved copy" on.close={@asking = :nothing}>
    <h2>"Open a saved copy"</h2>
    <p>"It takes the place of {state.plan.term.name} in this browser."</p>
    <uploads.DropZone class="empty" on.files={for file in value { open(file) }}>
      <uploads.FileButton
        accept=".json"
        multiple={false}
        on.files={for file in value { open(file) }}
      >
        "Choose a file"
      </uploads.FileButton>
      "or drop one here"
    </uploads.DropZone>
    if @was_refused {
      <p class="alert danger" role="alert">
        "That file isn't a term that was saved from this page."
      </p>
    }
    <footer><button on.click={@asking = :nothing}>"Close"</button></footer>
  </dialog.Dialog>
}
