import icons { Icon }
import widgets/tabs
import ../state
import ./files { FilesButton }
import ./screens { Screen }
import ./to_do

pub view TopBar() {
  <header class="top">
    <h1 class="title"><Icon name={icons.house}/>"House Fire Contents Sheet"</h1>
    if state.has_begun { <ScreenTabs/> }
    <div class="tools">
      if state.has_begun { <UndoButtons/> }
      <FilesButton/>
    </div>
  </header>
}

view ScreenTabs() {
  <tabs.Tabs
    id="screens"
    aria-label="Screens"
    items={Screen.all}
    selected={screens.current}
    on.select={screens.show(value)}
  >
    view label(screen) {
      {screen.label}
      if screen == :to_do and not to_do.pressing.is_empty() {
        <span class="missing">{to_do.pressing.size}</span>
      }
    }
  </tabs.Tabs>
}

view UndoButtons() {
  <button
    class="ghost icon"
    aria-label="Undo"
    data-tip="Undo"
    disabled={not state.can_undo}
    on.click={state.undo_change()}
  >
    <Icon name={icons.undo_2}/>
  </button>
  <button
    class="ghost icon"
    aria-label="Redo"
    data-tip="Redo"
    disabled={not state.can_redo}
    on.click={state.redo_change()}
  >
    <Icon name={icons.redo_2}/>
  </button>
}
