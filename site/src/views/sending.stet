// What has gone to the insurer: the list, and then a request for each batch of receipts.
import icons { Icon }
import locale
import time { Date }
import widgets/toasts
import ../rules/ledger { KeptRequest, Request }
import ../rules/requests { next_request, send_request }
import ../state
import ./entry_fields { PastDayField }
import ./list_sent { ListSent }
import ./printed_request { PrintedRequest }
import ./words { money }

type Opened = next | kept(id: Int)

pub view Sending() {
  var opened: Opened? = none
  live next = next_request(state.sheet, state.estimate, state.today)
  live requests = state.sheet.ledger.requests.sorted_by(kept => kept.sent_on)
  live draft = if @opened == :next { @next } else { none }
  live reprint = @requests.first_where(kept => @opened == :kept(kept.id))

  // A request that another tab has sent or taken back mustn't open again by itself.
  task forget_lost_request {
    run while @draft is none and @reprint is none

    @opened = none
  }

  <section class="paper sending">
    <h2>"What you've sent"</h2>
    <ListSent/>
    if not @requests.is_empty() {
      <ul class="list">
        for kept in @requests key kept.id {
          <KeptLine kept={kept} on.reprint={@opened = :kept(kept.id)}/>
        }
      </ul>
    }
    <p class="muted to-send">
      if @next is some(request) {
        "You have {receipts_in(request)} to send."
      } else if state.sheet.policy.is_list_sent {
        "There's nothing to send. A request is for unsent receipts that are dated in time to count."
      } else {
        "You can prepare a request for your receipts once the list has been sent."
      }
    </p>
    <div class="row">
      <button id="prepare" disabled={@next is none} on.click={@opened = :next}>
        <Icon name={icons.printer}/>"Prepare a request"
      </button>
    </div>
  </section>
  if @draft is some(request) {
    <PrintedRequest request={request} sent_on={none} on.close={@opened = none}>
      <MarkAsSent/>
    </PrintedRequest>
  }
  if @reprint is some(kept) {
    <PrintedRequest request={kept.request} sent_on={kept.sent_on} on.close={@opened = none}/>
  }
}

fn receipts_in(request: Request) -> Text { request.lines.size.with_noun("receipt", "receipts") }

fn take_back(id: Int) {
  state.change(sheet => sheet.ledger.take_back(id))
  toasts.show("Taken back, so its receipts are unsent. Undo is at the top of the page.")
}

view KeptLine(kept: KeptRequest, on.reprint) {
  live what = "the request for {money(kept.request.asked)} sent on {locale.date(kept.sent_on)}"

  <li>
    <div>
      <strong>{money(kept.request.asked)}</strong>
      <small>"Sent {locale.date(kept.sent_on)} · {receipts_in(kept.request)}"</small>
    </div>
    <button class="small" aria-label="Reprint {@what}" on.click={on.reprint()}>"Reprint"</button>
    <button class="small" aria-label="Take back {@what}" on.click={take_back(kept.id)}>
      "Take back"
    </button>
  </li>
}

// Its dialog closes once there's nothing left to send.
view MarkAsSent() {
  var date: Date? = state.today

  fn mark() {
    (day, today) = (@date else return, state.today)
    state.change(sheet => send_request(edit sheet, day, today))
  }

  <form on.submit={mark()}>
    <div class="row marking">
      <PastDayField label="Sent on" date={edit @date}/>
      <button>"Mark as sent"</button>
    </div>
  </form>
}
