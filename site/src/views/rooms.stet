// The screen for listing belongings, with a tab for each room.
import icons { Icon }
import widgets/tabs
import ../state
import ./loss_grid { LossGrid }
import ./name_dialog { NameDialog }
import ./words { money }

// None stands for the whole house.
var chosen: Text? = "Living room"

// The chosen room may have gone since, as when another tab removes it.
live room: Text? = if @chosen is some(name) and state.sheet.rooms.has(name) {
  @chosen
} else {
  none
}

pub view Rooms() {
  live choices: List<Text?> = [none] + state.sheet.rooms.map(name => some(name))

  <div class="room-strip">
    <tabs.Tabs
      id="rooms"
      aria-label="Rooms"
      items={@choices}
      selected={@room}
      on.select={@chosen = value}
    >
      view label(choice) { <RoomLabel name={choice}/> }
    </tabs.Tabs>
    <AddRoom/>
    if @room is some(name) { <EditRoom name={name}/> }
  </div>
  <tabs.Panel id="rooms" class="paper">
    <LossGrid room={@room} key={@room else ""}/>
  </tabs.Panel>
}

view RoomLabel(name: Text?) {
  live items = state.sheet.items.filter(item => name is none or name == item.room)

  <span class="room">
    <b>{name else "Whole house"}</b>
    <small>
      "{@items.size.with_noun("row", "rows")} · {money(@items.sum(item => item.cost()))}"
    </small>
  </span>
}

view AddRoom() {
  var is_open = false

  fn add(name: Text) {
    state.change(sheet => sheet.add_room(name))
    @chosen = name
  }

  <button class="ghost" aria-label="Add a room" on.click={@is_open = true}>
    <Icon name={icons.plus}/><span class="wide-only">"Add a room"</span>
  </button>
  if @is_open {
    <NameDialog
      title="New room"
      taken={state.sheet.rooms}
      on.save={add(value)}
      on.close={@is_open = false}
    />
  }
}

view EditRoom(name: Text) {
  var is_open = false
  live has_rows = state.sheet.items.any(item => item.room == name)

  fn rename(to: Text) {
    from = copy name
    state.change(sheet => sheet.rename_room(from, to))
    @chosen = to
  }

  fn remove() {
    removed = copy name
    state.change(sheet => sheet.remove_room(removed))
  }

  <button
    class="ghost icon"
    aria-label="Edit this room"
    data-tip="Rename or remove this room"
    on.click={@is_open = true}
  >
    <Icon name={icons.pencil}/>
  </button>
  if @is_open {
    <NameDialog
      title="Edit room"
      current={name}
      taken={state.sheet.rooms}
      on.save={rename(value)}
      on.close={@is_open = false}
    >
      if @has_rows {
        <small class="muted">"Only an empty room can be removed."</small>
      } else {
        <button type="button" class="danger" on.click={remove()}>"Remove room"</button>
      }
    </NameDialog>
  }
}
