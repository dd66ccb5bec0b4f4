import site
import widgets/dialog
import widgets/shortcuts
import widgets/tabs
import widgets/toasts
import widgets/tooltips
import ./state
import ./views/payments { Payments }
import ./views/policy_terms { PolicyTerms }
import ./views/rooms { Rooms }
import ./views/row_dialogs { RowDialogs }
import ./views/screens
import ./views/summary { Summary }
import ./views/to_do { Reminder, ToDo }
import ./views/top_bar { TopBar }
import ./views/welcome { Welcome }
import ./views/working { Working }

const config = site.Config { base: "./" }

type Step = undo | redo

const commands: List<shortcuts.Command<Step>> = [
  shortcuts.Command { id: Step.undo, label: "Undo", keys: "mod+z" },
  shortcuts.Command { id: Step.redo, label: "Redo", keys: "mod+shift+z" },
]

view Page() {
  var listener = shortcuts.Listener()

  fn press(key: KeyEvent) {
    step = @listener.press(key, commands) else return
    match step {
      :undo => state.undo_change()
      :redo => state.redo_change()
    }
  }

  <div class="page" on.keydown={press(event)}>
    <TopBar/>
    <Notices/>
    if state.has_begun { <Workspace/> } else { <Welcome/> }
    <dialog.ConfirmDialog/>
    <toasts.ToastList/>
    <tooltips.Tooltips/>
  </div>
}

view Notices() {
  if state.is_example {
    <p class="notice">
      "This is a made-up family. Try anything: changes here aren't saved. "
      <button class="link" on.click={state.open_own_sheet()}>"Go to my own sheet"</button>
    </p>
  } else if state.is_unreadable {
    <p class="notice" role="alert">
      "The sheet that was saved in this browser can't be read. You can download it from Files, in case someone can repair it. Open a backup if you have one."
    </p>
  }

  // The storage's own notice comes only once, and can be dismissed.
  if state.is_unsaved and not state.is_example {
    <p class="notice" role="alert">
      "Your latest changes couldn't be saved in this browser. Download a backup from Files before you leave."
    </p>
  }
}

view Workspace() {
  <main class="workspace">
    <Summary/>
    <tabs.Panel id="screens">
      match screens.current {
        :belongings => {
          <Reminder/>
          <Rooms/>
        }
        :estimate => <Working/>
        :payments => <Payments/>
        :to_do => <ToDo/>
        :policy => <PolicyTerms/>
      }
    </tabs.Panel>
    <small class="muted">
      "These are estimates from what you've entered. Your policy and your insurer decide what's paid."
    </small>
  </main>
  <RowDialogs/>
}
