// Marking the list as sent, which can be done from Policy, Payments or To do.
import time { Date }
import ../state
import ./entry_fields { AfterToday, DateField }

live policy = state.sheet.policy

pub fn mark_list(is_sent: Bool) {
  today = state.today
  state.change(sheet => sheet.policy.mark_list(is_sent, today))
}

pub view ListSent() {
  <label>
    <input type="checkbox" checked={@policy.is_list_sent} on.change={mark_list(checked)}/>
    "The list has been sent"
  </label>
  if @policy.is_list_sent { <ListDay/> }
}

view ListDay() {
  var is_refused = false

  fn correct(day: Date?) {
    today = state.today
    @is_refused = (day else today) > today
    state.change(sheet => sheet.policy.date_list(day, today))
  }

  <label>
    "List sent on"
    <DateField
      aria-label="List sent on"
      max="{state.today}"
      date={@policy.list_sent_on}
      on.enter={correct(value)}
    />
    if @is_refused {
      <AfterToday/>
    } else if @policy.list_sent_on is none {
      <small>"With no day, it counts as sent long ago."</small>
    }
  </label>
}
