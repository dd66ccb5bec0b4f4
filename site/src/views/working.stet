// The screen that shows how the estimate was reached.
import ../rules/breakdown { Cut, Horizon, steps_of }
import ../rules/estimate { Group }
import ../state
import ./summary { PaidBar, Segment }
import ./words { money }

table describe(cut: Cut, horizon: Horizon) -> Str {
  :uncategorized   | _              => "Rows with no category yet"
  :wear            | :first_payment => "Wear"
  :wear            | :all_payments  => "Wear that won't be paid back"
  :category_limits | _              => "Over category limits"
  :deductible      | :first_payment => "Deductible"
  :deductible      | :all_payments  => "The same deductible"
  :overall_limit   | _              => "Over the overall limit"
}

pub view Working() {
  <div class="stack">
    <div class="halves">
      <Waterfall horizon={:first_payment} title="The first payment" total="First payment"/>
      <Waterfall
        horizon={:all_payments}
        title="If you replace all that's left in time"
        total="All payments together"
      />
    </div>
    <Groups/>
  </div>
}

view Waterfall(horizon: Horizon, title: Str, total: Str) {
  live cost = state.sheet.cost()
  live steps = steps_of(state.sheet, state.estimate, horizon)
  live paid = @steps.last()?.left else 0

  <section class="paper {horizon.name}">
    <h2>{title}</h2>
    <dl>
      <Stage label="Cost to replace it all" figure={money(@cost)}>
        <Segment tone="cost" cents={@cost} whole={@cost}/>
      </Stage>
      for step in @steps {
        <Stage
          label={describe(step.cut, horizon)}
          figure="− {money(step.amount)}"
          class.muted={step.amount == 0}
        >
          <Segment tone="gap" cents={step.left} whole={@cost}/>
          <Segment tone="cut" cents={step.amount} whole={@cost}/>
        </Stage>
      }
      <Stage label={total} figure={money(@paid)} class="total">
        <Segment tone="first" cents={@paid} whole={@cost}/>
      </Stage>
    </dl>
  </section>
}

view Stage(label: Str, figure: Str, children: view(), ...div) {
  <div ...>
    <dt>{label}</dt>
    <dd class="bar" aria-hidden="true">children()</dd>
    <dd class="number">{figure}</dd>
  </div>
}

view Groups() {
  live used = state.estimate.groups.filter(group => not group.rows.is_empty())

  <section class="paper">
    <h2>"By category"</h2>
    <p class="muted">
      if @used.is_empty() {
        "A category shows here once it has a row."
      } else {
        "The most that each could be paid in all, out of what its rows cost new. The colors are those of the totals above."
      }
    </p>
    <ul>
      for at, group in @used.sorted_by(it => -it.owed.total()) key at { <GroupBar group={group}/> }
    </ul>
  </section>
}

view GroupBar(group: Group) {
  live cost = group.rows.sum(row => row.item.cost())
  live over = group.owed.total() - group.covered.total()

  <li>
    <span class="row">
      <strong>{group.category.name}</strong>
      <span class="end">"{money(group.paid.total())} of {money(@cost)}"</span>
    </span>
    <PaidBar paid={group.paid} cost={@cost}/>
    if group.category.limit is some(limit) {
      <small class={if @over > 0 { "missing" } else { "muted" }}>
        if @over > 0 { "{money(@over)} over" } else { "Within" }
        " its {money(limit.units)} limit"
      </small>
    }
  </li>
}
