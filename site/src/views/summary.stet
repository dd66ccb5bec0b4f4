import ../rules/amounts { Amounts }
import ../state
import ./words { money }

// The four parts that the cost of replacing everything splits into.
pub view Summary() {
  live paid = state.estimate.paid
  live cost = state.sheet.cost()
  live uncovered = @cost - @paid.total()
  live unplaced = state.estimate.uncategorized.sum(item => item.cost())

  <section class="summary" aria-label="Your estimate">
    <dl>
      <Figure tone="first" label="First payment" cents={@paid.first}>
        "After wear, limits and the deductible"
      </Figure>
      <Figure tone="claimable" label="Claimable with receipts" cents={@paid.claimable}>
        "For what you've replaced"
      </Figure>
      <Figure tone="recoverable" label="Still recoverable" cents={@paid.recoverable}>
        "If you replace the rest in time"
      </Figure>
      <Figure tone="uncovered" label="Not covered" cents={@uncovered}>
        if @unplaced > 0 {
          "Includes {money(@unplaced)} with no category yet"
        } else {
          "Out of {money(@cost)} listed"
        }
      </Figure>
    </dl>
    <PaidBar paid={@paid} cost={@cost}/>
    if not state.sheet.ledger.payments.is_empty() {
      <p class="so-far">
        <span>"Received so far: " <b>{money(state.standing.received)}</b></span>
        <span>"Still owed: " <b>{money(state.standing.owed())}</b></span>
      </p>
    }
  </section>
}

view Figure(tone: Literal, label: Str, cents: Int, children: view()) {
  <div class={tone}>
    <dt>{label}</dt>
    <dd class="figure">{money(cents)}</dd>
    <dd class="muted">children()</dd>
  </div>
}

pub view PaidBar(paid: Amounts, cost: Int) {
  <div class="bar" aria-hidden="true">
    <Segment tone="first" cents={paid.first} whole={cost}/>
    <Segment tone="claimable" cents={paid.claimable} whole={cost}/>
    <Segment tone="recoverable" cents={paid.recoverable} whole={cost}/>
  </div>
}

// One colored stretch of a `.bar`.
pub view Segment(tone: Literal, cents: Int, whole: Int) {
  if cents > 0 and whole > 0 {
    <span class={tone} style.width="{(F64(cents) * 1000.0 / F64(whole)).round() / 10.0}%"></span>
  }
}
