// The title, and the buttons that take steps back.
import icons { Icon }
import widgets/dialog
import ./session

pub view Masthead() {
  <header class="masthead">
    <h1><Icon name={icons.tree_deciduous}/>"How Are We Related"</h1>
    <button
      class="ghost"
      aria-label="Undo"
      disabled={not session.can_undo}
      on.click={session.undo()}
    >
      <Icon name={icons.undo_2}/><span class="wide-only">"Undo"</span>
    </button>
    <button
      class="ghost"
      aria-label="Redo"
      disabled={not session.can_redo}
      on.click={session.redo()}
    >
      <Icon name={icons.redo_2}/><span class="wide-only">"Redo"</span>
    </button>
    <button class="ghost" disabled={not session.can_start_over} on.click={ask_to_start_over()}>
      "Start over"
    </button>
  </header>
}

action ask_to_start_over() {
  skip if running

  if await dialog.confirm("Clear the whole family?", accept: "Clear it", is_destructive: true) {
    session.start_over()
  }
}
