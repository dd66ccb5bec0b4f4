// The screen for listing belongings, with a tab for each room.
import widgets/tabs
import ../state
import ./add_row { AddRow }
import ./loss_grid { LossGrid }
import ./words { money }

// None stands for the whole house.
var chosen: Text? = "Living room"

// The chosen room may have gone since, as when another tab removes it.
live room: Text? = if @chosen is some(name) and state.sheet.rooms.has(name) {
  @chosen
} else {
  none
}

pub view Rooms() {
  live choices: List<Text?> = [none] + state.sheet.rooms.map(name => some(name))

  <div class="room-strip">
    <tabs.Tabs
      id="rooms"
      aria-label="Rooms"
      items={@choices}
      selected={@room}
      on.select={@chosen = value}
    >
      view label(choice) { <RoomLabel name={choice}/> }
    </tabs.Tabs>
  </div>
  <tabs.Panel id="rooms" class="paper">
    if @room is some(name) { <AddRow room={name}/> }
    <LossGrid room={@room} key={@room else ""}/>
  </tabs.Panel>
}

view RoomLabel(name: Text?) {
  live items = state.sheet.items.filter(item => name is none or name == item.room)

  <span class="room">
    <b>{name else "Whole house"}</b>
    <small>
      "{@items.size.with_noun("row", "rows")} · {money(@items.sum(item => item.cost()))}"
    </small>
  </span>
}
