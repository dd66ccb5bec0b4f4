import icons { Icon }
import widgets/tabs
import ../state
import ./screens { Screen }
import ./to_do

pub view TopBar() {
  <header class="top">
    <span class="title"><Icon name={icons.house}/><span>"House Fire Contents Sheet"</span></span>
    if state.has_begun {
      <tabs.Tabs
        id="screens"
        aria-label="Screens"
        items={Screen.all}
        selected={screens.current}
        on.select={screens.show(value)}
      >
        view label(screen) {
          {screen.label}
          if screen == :to_do and not to_do.pressing.is_empty() {
            <span class="missing">{to_do.pressing.size}</span>
          }
        }
      </tabs.Tabs>
      <div class="tools">
        <button
          class="ghost icon"
          aria-label="Undo"
          data-tip="Undo"
          disabled={not state.can_undo}
          on.click={state.undo_change()}
        >
          <Icon name={icons.undo_2}/>
        </button>
        <button
          class="ghost icon"
          aria-label="Redo"
          data-tip="Redo"
          disabled={not state.can_redo}
          on.click={state.redo_change()}
        >
          <Icon name={icons.redo_2}/>
        </button>
      </div>
    }
  </header>
}
