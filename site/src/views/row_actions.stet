// Copying, moving and deleting rows.
import icons { Icon }
import widgets/menus
import widgets/toasts
import ../rules/item { Item }
import ../state

pub fn copy_rows(ids: List<Int>, room: Text? = none) {
  state.change(sheet => {
    for id in ids { sheet.duplicate(id, room: room) }
  })

  if room is some(name) { toasts.show("Copied {counted(ids)} to {name}.") }
}

fn move_rows(ids: List<Int>, room: Text) {
  state.change(sheet => {
    for id in ids {
      sheet.update(Item { ..(sheet.item(id) else continue), room })
    }
  })

  toasts.show("Moved {counted(ids)} to {room}.")
}

pub fn delete_rows(ids: List<Int>) {
  state.change(sheet => sheet.remove(ids))
  toasts.show("Deleted {counted(ids)}. Undo is at the top of the page.")
}

fn counted(ids: [Int]) -> Text { ids.size.with_noun("row", "rows") }

pub view TickedActions(ids: List<Int>, on.done) {
  <div class="row end">
    <span class="muted">"{counted(ids)} ticked"</span>
    <RoomMenu
      title="Copy to"
      on.choose={
        copy_rows(ids, room: value)
        on.done()
      }
    />
    <RoomMenu
      title="Move to"
      on.choose={
        move_rows(ids, value)
        on.done()
      }
    />
    <button
      on.click={
        delete_rows(ids)
        on.done()
      }
    >
      <Icon name={icons.trash}/>"Delete"
    </button>
  </div>
}

view RoomMenu(title: Str, on.choose: Text) {
  <menus.Menu>
    view label() { {title} <Icon name={icons.chevron_down}/> }
    for room in state.sheet.rooms {
      <menus.MenuItem on.click={on.choose(room)}>{room}</menus.MenuItem>
    }
  </menus.Menu>
}
