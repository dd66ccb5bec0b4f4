// The grid keeps the keys that it uses to itself, so this listens before it does. It notes the key
// that begins an edit, and holds keys back while no cell is chosen.
import browser
import widgets/toasts
import ./chosen_cell { chosen_cell }

pub helper grid_keys(chosen: chosen_cell) {
  // The key that has just been pressed on a cell, if it's a character.
  var first_key: Text? = none

  // True if the last key was a character that no cell took.
  var is_typing_nowhere = false

  pub fn listen(box: HTMLElement) {
    box.on_mousedown(_ => @first_key = none, capture: true)
    box.on_keydown(event => press(event), capture: true)
  }

  // An editor is drawn after the key that began it, and has to ask what that was.
  pub fn take_first_key() -> Text? { @first_key.take() }

  fn press(event: KeyboardEvent) {
    is_on_cell = event.target?.as<HTMLInputElement>() is none
    @first_key = if is_on_cell and is_character(event.key) { event.key } else { none }

    was_typing = replace(edit @is_typing_nowhere, false)
    if is_for_lost_row(event) { press_with_no_cell(event, was_typing) }
  }

  fn is_for_lost_row(event: KeyboardEvent) -> Bool {
    if not chosen.is_lost or chosen.cursor.cell is none { return false }
    event.target?.as<Element>()?.id == chosen.cursor.id and not (event.ctrl_key or event.meta_key)
  }

  fn press_with_no_cell(event: KeyboardEvent, was_typing: Bool) {
    match event.key {
      "ArrowDown" => chosen.step_from_lost_row(is_down: true)
      "ArrowUp" => chosen.step_from_lost_row(is_down: false)

      // It would have ended an edit, so it mustn't take the rest of the typing out of the grid.
      "Tab" if was_typing => {}
      "Enter" | "Delete" | "Backspace" => explain()
      key if is_character(key) => {
        @is_typing_nowhere = true
        explain()
      }
      else => return
    }

    event.prevent_default()
    event.stop_propagation()
  }

  action explain() {
    skip if running

    toasts.show("No cell is chosen, so nothing was changed. Click one, or press Up or Down.")
    await sleep(5s)
  }
}

// Any other key has a name, such as "Enter".
fn is_character(key: Str) -> Bool { key.char_count() == 1 }
