import icons { Icon }
import site
import ./state
import ./views/rooms { Rooms }
import ./views/summary { Summary }
import ./views/welcome { Welcome }

const config = site.Config { base: "./" }

view Page() {
  <div class="page">
    <header class="top">
      <span class="title"><Icon name={icons.house}/><span>"House Fire Contents Sheet"</span></span>
    </header>
    <Notices/>
    if state.has_begun { <Workspace/> } else { <Welcome/> }
  </div>
}

view Notices() {
  if state.is_example {
    <p class="notice">
      "This is a made-up family. Try anything: changes here aren't saved. "
      <button class="link" on.click={state.open_own_sheet()}>"Go to my own sheet"</button>
    </p>
  } else if state.is_unreadable {
    <p class="notice" role="alert">
      "The sheet that was saved in this browser can't be read. Open a backup if you have one."
    </p>
  }
}

view Workspace() {
  <main class="workspace">
    <Summary/>
    <div><Rooms/></div>
  </main>
}
