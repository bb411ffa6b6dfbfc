// The page's name, and the buttons that act on the whole plan.
import icons { Icon }
import ../state
import ./controls { IconButton }
import ./file_menu { FileMenu }

pub view Toolbar() {
  <div class="top-row">
    <p class="product"><Icon name={icons.hand}/>"Interpreter Hours for a Term"</p>
    <div class="tools screen-only">
      <IconButton
        icon={icons.undo_2}
        label="Undo"
        disabled={not state.can_undo}
        on.click={state.undo_change()}
      />
      <IconButton
        icon={icons.redo_2}
        label="Redo"
        disabled={not state.can_redo}
        on.click={state.redo_change()}
      />
      <FileMenu/>
    </div>
  </div>
}
