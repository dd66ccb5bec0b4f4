// The screen that says what to do next.
import icons { Icon }
import ../rules/risks/risk { Risk, approaching_days }
import ../state
import ./advice { act_on, advice_for }
import ./row_dialogs { open_receipts }
import ./screens
import ./words { money, name_of }

const rows_at_first = 8

pub live pressing = state.risks.filter(risk => not risk.is_distant(state.today))
live distant = state.risks.filter(risk => risk.is_distant(state.today))

pub view ToDo() {
  <div class="to-do">
    <section class="paper">
      <h2>"Most money at stake"</h2>
      if @pressing.is_empty() {
        <p class="muted">
          "Nothing is missing, and no money is at risk in the next {approaching_days} days."
        </p>
      } else {
        <p class="muted">
          "For a row with a blank, the sum is the most that filling it in could add to the first payment, or to all the payments together, whichever is more."
        </p>
      }
      <RiskList risks={@pressing}/>
      if not @distant.is_empty() {
        <h2>"Further off"</h2>
        <RiskList risks={@distant}/>
      }
    </section>
    <ToReplace/>
  </div>
}

view RiskList(risks: [Risk]) {
  var shown = rows_at_first

  <ol class="list">
    for at, risk in risks[..min(@shown, risks.size)] key at {
      advice = advice_for(risk, state.today)
      <li class="risk">
        <span class="stake">
          if risk.stake > 0 {
            <b>{money(risk.stake)}</b> <small>{advice.measure}</small>
          } else {
            <small>"No effect yet"</small>
          }
        </span>
        <div><strong>{advice.title}</strong><small>{advice.detail}</small></div>
        <button aria-label="{advice.button}: {advice.title}" on.click={act_on(risk.concern)}>
          {advice.button}
        </button>
      </li>
    }
  </ol>
  <ShowMore shown={edit @shown} total={risks.size}/>
}

view ToReplace() {
  var shown = rows_at_first
  live rows = state.estimate.rows_to_recover().sorted_by(row => -row.paid.recoverable)

  <section class="paper" id="to-replace" tabindex="-1">
    <h2>"Most to recover"</h2>
    <p class="muted">
      if @rows.is_empty() {
        "No withheld money is waiting for a receipt."
      } else {
        "These have the most withheld. Keep the receipt when you replace one."
      }
    </p>
    <ol class="list">
      for row in @rows[..min(@shown, @rows.size)] key row.item.id {
        <li>
          <div><span>{name_of(row.item.name)}</span><small>{row.item.room}</small></div>
          <span class="number">{money(row.paid.recoverable)}</span>
          <button
            class="small"
            aria-label="Receipts for {name_of(row.item.name)}"
            on.click={open_receipts(row.item.id)}
          >
            <Icon name={icons.plus}/>"Receipt"
          </button>
        </li>
      }
    </ol>
    <ShowMore shown={edit @shown} total={@rows.size}/>
  </section>
}

view ShowMore(edit shown: Int, total: Int) {
  if @shown < total {
    <button class="ghost" on.click={@shown += 25}>"Show more ({total - @shown} left)"</button>
  }
}

// The top of the list in one line, to show beside the grid.
pub view Reminder() {
  if @pressing.first() is some(risk) {
    advice = advice_for(risk, state.today)
    <p class="reminder">
      <Icon name={icons.bell}/>
      <span>
        <strong>"{advice.title}"</strong> if risk.stake > 0 {
          ": {money(risk.stake)} {advice.measure}"
        }
      </span>
      <button class="link" on.click={screens.show(:to_do)}>"See what to do"</button>
    </p>
  } else {
    <p class="reminder calm"><Icon name={icons.check}/>"Nothing needs your attention right now."</p>
  }
}
