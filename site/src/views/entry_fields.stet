// Fields that hand on a value once it has been entered in full. A blank is none.
import time { Date }
import ../rules/policy { Dollars }
import ../rules/typed_sum { as_typed }
import ../state

pub view SumField(amount: Dollars?, on.enter: Dollars?, ...input) {
  <span class="input">
    <span aria-hidden="true">"$"</span>
    <input inputmode="decimal" value={as_typed(amount)} on.change={on.enter(value?.dollars)} .../>
  </span>
}

// The browser reports a change at each key, so a typed date counts only at Enter or on leaving the
// field. One from the calendar counts at once.
pub view DateField(date: Date?, on.enter: Date?, ...input) {
  var is_typing = false

  fn finish(text: Str) {
    has_whole_year = not text.starts_with("0")
    if has_whole_year and Date.parse(text) is some(day) { on.enter(day) }
  }

  <input
    type="date"
    max="9999-12-31"
    value={date}
    on.pointerdown={@is_typing = false}
    on.keydown={@is_typing = true}
    on.keydown.enter={finish(value)}
    on.change={if not @is_typing or value is none { on.enter(value) }}
    on.blur={finish(value)}
    ...
  />
}

// The day that something happened, in a form.
pub view PastDayField(label: Str, edit date: Date?) {
  <label>
    {label}
    <input type="date" aria-label={label} required max="{state.today}" value={edit @date}/>
    if @date is some(day) and day > state.today { <AfterToday/> }
  </label>
}

pub view AfterToday() {
  <small class="danger" role="alert">"The day can't be after today."</small>
}

pub view CategoryOptions() {
  <option value="">"Not sure yet"</option>
  for name in state.sheet.policy.category_names() { <option value={name}>{name}</option> }
}
