// The screen for a policy's terms. Each one counts as soon as it's entered.
import time { Date }
import ../rules/policy { Policy }
import ../state
import ./categories { Categories }
import ./entry_fields { DateField, SumField }
import ./list_sent { ListSent }

live policy = state.sheet.policy

fn change(make_change: pure fn(edit Policy)) {
  state.change(sheet => make_change(edit sheet.policy))
}

pub view PolicyTerms() {
  <div class="halves">
    <div class="stack">
      <Coverage/>
      <Dates/>
      <Names/>
    </div>
    <Categories/>
  </div>
}

view Coverage() {
  <section class="paper">
    <h2>"Coverage"</h2>
    <p class="muted">
      "Look on the declarations page. If your copy burned, ask your agent for another."
    </p>
    <div class="pair">
      <label>
        "Deductible"
        <SumField
          id="deductible"
          aria-label="Deductible"
          amount={@policy.deductible}
          on.enter={change(it => it.deductible = value)}
        />
        <small>"Taken once, for the whole claim."</small>
      </label>
      <label>
        "Overall limit"
        <SumField
          id="overall_limit"
          aria-label="Overall limit"
          placeholder="No limit"
          amount={@policy.overall_limit}
          on.enter={change(it => it.overall_limit = value)}
        />
        <small>"“Coverage C” or “personal property”."</small>
      </label>
    </div>
    <label>
      "Most that wear can take"
      <span class="input">
        <input
          aria-label="Most that wear can take"
          inputmode="numeric"
          value={@policy.max_wear}
          on.change={change(it => it.max_wear = value)}
        />
        <span>"%"</span>
      </span>
      <small>"A row with no age is counted as this worn, unless its category doesn't wear."</small>
    </label>
    <label>
      <input
        type="checkbox"
        role="switch"
        checked={@policy.pays_replacement}
        on.change={change(it => it.pays_replacement = checked)}
      />
      "My policy pays replacement cost"
    </label>
    <small class="muted">
      "Turn this off if it says “actual cash value”, which never pays wear back."
    </small>
  </section>
}

view Dates() {
  <section class="paper">
    <h2>"Dates"</h2>
    <p class="muted">
      "Look under “Duties after loss” and “Loss settlement”. Some policies count from another day than the fire, so confirm both deadlines with your adjuster."
    </p>
    <label>
      "Day of the fire"
      <DateField
        id="fire_date"
        date={@policy.fire_date}
        on.enter={change(it => it.fire_date = value)}
      />
    </label>
    <div class="pair">
      <Deadline
        id="list_due"
        label="Send the list by"
        date={@policy.list_due}
        usual={[60, 90]}
        on.enter={change(it => it.list_due = value)}
      />
      <Deadline
        id="replace_by"
        label="Replace things by"
        date={@policy.replace_by}
        usual={[180, 365]}
        on.enter={change(it => it.replace_by = value)}
      />
    </div>
    <ListSent/>
  </section>
}

// `usual` has the numbers of days after the fire that policies most often give.
view Deadline(id: Literal, label: Str, date: Date?, usual: [Int], on.enter: Date?) {
  <div class="stack" style.gap="0.4rem">
    <label>{label} <DateField id={id} date={date} on.enter={on.enter(value)}/></label>
    if @policy.fire_date is some(fire) {
      if date is some(day) and day < fire {
        <small class="danger" role="alert">"That's before the fire."</small>
      }
      <div class="row">
        for days in usual {
          <button class="small" on.click={on.enter(fire.plus_days(days))}>
            "Fire + {days} days"
          </button>
        }
      </div>
    }
  </div>
}

view Names() {
  <section class="paper">
    <h2>"For the printed list and requests"</h2>
    <div class="pair">
      <label>
        "Your name" <input value={@policy.family} on.change={change(it => it.family = copy value)}/>
      </label>
      <label>
        "Claim number"
        <input value={@policy.claim_number} on.change={change(it => it.claim_number = copy value)}/>
      </label>
    </div>
  </section>
}
