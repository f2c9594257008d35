// The commands that buttons and keys share.
import icons { Icon }
import widgets/shortcuts
import ./easel
import ./studio

pub table Command | label: Str    | tip: Str {
  undo            | "Undo"        | "Undo the last change"
  redo            | "Redo"        | "Redo what was undone"
  take_back       | "Take back"   | "Put the last bead back in the jar"
  start_over      | "Restart"     | "Put these beads back, and start another pattern"
  unstring        | "Unstring"    | "Put this strand's beads back in the jar"
  clear           | "Clear board" | "Put every bead back in the jar"
  let_go          | "Let go"      | "Drop the stroke, or the selection"
}

const keys: List<shortcuts.Command<Command>> = [
  shortcuts.Command { id: :undo, label: "Undo", keys: "mod+z" },
  shortcuts.Command { id: :redo, label: "Redo", keys: "mod+shift+z" },
  shortcuts.Command { id: :take_back, label: "Take back", keys: "backspace" },
  shortcuts.Command { id: :unstring, label: "Unstring", keys: "delete" },
  shortcuts.Command { id: :unstring, label: "Unstring", keys: "backspace" },
  shortcuts.Command { id: :let_go, label: "Let go", keys: "escape" },
]

var listener = shortcuts.Listener()

pub fn press(event: KeyEvent) {
  if @listener.press(event, keys.filter(it => is_possible(it.id))) is some(command) { run(command) }
}

// A text field keeps the keys for Undo and Redo to itself, unless it hands them on by this.
pub fn press_for_history(event: KeyEvent) {
  pressed = shortcuts.keys_of(event) else return
  command = keys.first_where(it => it.id is :undo | :redo and it.keys == pressed) else return
  event.prevent_default()
  if is_possible(command.id) { run(command.id) }
}

fn is_possible(command: Command) -> Bool {
  match command {
    :undo => studio.history.can_undo()
    :redo => studio.history.can_redo()
    :take_back | :start_over => studio.design.focus is :loose(_)
    :unstring => studio.selected is not none
    :clear => studio.design.pattern is not none or not studio.design.strands.is_empty()
    :let_go => true
  }
}

// A stroke that's under way may rest on beads that the command removes, so any command drops it.
fn run(command: Command) {
  was_drawing = easel.abandon_stroke()
  match command {
    :undo => studio.step_back()
    :redo => studio.step_forward()
    :take_back => studio.take_back()
    :start_over => studio.restart_pattern()
    :unstring => studio.unstring_selected()
    :clear => studio.clear_board()
    :let_go => if not was_drawing { studio.deselect() }
  }
}

pub view CommandButton(command: Command) {
  <button
    class="ghost small command"
    aria-label={command.label}
    data-tip={command.tip}
    disabled={not is_possible(command)}
    on.click={run(command)}
  >
    match command {
      :undo => <Icon name={icons.undo_2}/>
      :redo => <Icon name={icons.redo_2}/>
      :take_back => <Icon name={icons.delete}/>
      :start_over => <Icon name={icons.rotate_ccw}/>
      :unstring => <Icon name={icons.scissors}/>
      :clear | :let_go => <Icon name={icons.eraser}/>
    }
    <span>{command.label}</span>
  </button>
}
