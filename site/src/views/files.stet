// Getting the sheet out of the browser, and back in.
import browser
import icons { Icon }
import json
import storage
import uploads
import widgets/dialog
import widgets/toasts
import ../rules/backup { read_backup }
import ../rules/sheet { Sheet }
import ../rules/spreadsheet { to_csv }
import ../state
import ./printed_list { PrintedList }

type Showing = nothing | choices | printed_list

var showing = Showing.nothing

fn download(text: Text, extension: Str) {
  whose = if state.is_example { "example" } else { "contents" }
  Files.download(File([text], "{whose}-sheet-{state.today}.{extension}"))
}

action open_backup(file: File) {
  queue if running

  text = await Files.read_text(file) else ""
  backup = read_backup(text) catch refusal {
    problem = match refusal {
      :not_a_backup => "That file isn't a backup from this page"
      :repeated_category(name) => "That backup has more than one category named “{name}”"
    }

    toasts.show("{problem}, so nothing was changed.", kind: :error)
    return
  }

  @showing = :nothing
  if state.has_own_sheet {
    detail = "The backup has {backup.items.size.with_noun("row", "rows")}. It will take the place of your own sheet in this browser."
    if not await dialog.confirm(
      "Replace your sheet?",
      detail: detail,
      accept: "Replace",
      is_destructive: true,
    ) {
      return
    }
  }

  state.replace_own_sheet(backup)
}

action start_over() {
  skip if running

  @showing = :nothing
  detail = "This clears your rows, receipts, payments, requests and policy from this browser."
  if await dialog.confirm(
    "Start over?",
    detail: detail,
    accept: "Clear it all",
    is_destructive: true,
  ) {
    state.replace_own_sheet(Sheet())
  }
}

pub view FilesButton() {
  <button aria-label="Files" on.click={@showing = :choices}>
    <Icon name={icons.folder_open}/><span class="wide-only">"Files"</span>
  </button>
  match @showing {
    :nothing => {}
    :choices => <Choices/>
    :printed_list => <PrintedList on.close={@showing = :nothing}/>
  }
}

view Choices() {
  <dialog.Dialog aria-label="Send, save or open" on.close={@showing = :nothing}>
    <div class="stack">
      if state.has_begun {
        <h2>"Send your list"</h2>
        <div class="row">
          <button on.click={@showing = :printed_list}>
            <Icon name={icons.printer}/>"List for your insurer"
          </button>
          <button on.click={download(to_csv(state.lines_by_room), "csv")}>
            <Icon name={icons.sheet}/>"Download a spreadsheet"
          </button>
        </div>
      }
      <h2>"Keep it safe"</h2>
      <p class="muted">
        "Your sheet is only in this browser. Download a backup now and then, or to carry on from another device."
      </p>
      <div class="row">
        if state.has_begun {
          <button on.click={download(json.encode(state.sheet), "json")}>
            <Icon name={icons.download}/>"Download a backup"
          </button>
        }
        <uploads.FileButton
          accept=".json"
          multiple={false}
          on.files={for file in value { open_backup(file) }}
        >
          <Icon name={icons.upload}/>"Open a backup"
        </uploads.FileButton>
      </div>
      <UnreadableSheets/>
      <hr/>
      <div class="row">
        if state.has_begun and not state.is_example {
          <button
            class="ghost"
            on.click={
              state.open_example()
              @showing = :nothing
            }
          >
            "Look at the example"
          </button>
          <button class="ghost danger" on.click={start_over()}>"Start over"</button>
        }
        <button class="end" on.click={@showing = :nothing}>"Close"</button>
      </div>
    </div>
  </dialog.Dialog>
}

view UnreadableSheets() {
  var texts = state.unreadable_sheets()
  live other_tabs = storage.watch("sheet", on.outside_change: @texts = state.unreadable_sheets())

  if not @texts.is_empty() {
    <p class="muted">
      "A sheet that was saved in this browser can't be read. If someone can repair it, you can open it as a backup."
    </p>
    <div class="row">
      for at, text in @texts key at {
        <button on.click={Files.download(File([text], "unreadable-sheet-{state.today}.json"))}>
          <Icon name={icons.download}/>
          if at == 0 {
            "Download the unreadable sheet"
          } else {
            "Download older unreadable sheet {at}"
          }
        </button>
      }
    </div>
  }
}
