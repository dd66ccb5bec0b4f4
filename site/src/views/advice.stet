// How each risk is put to the family, and what its button does.
import locale
import time { Date }
import ../rules/gaps { Gap, Guess }
import ../rules/item { Item }
import ../rules/risks/risk { Concern, Risk, Term, days_to_pay }
import ./list_sent { mark_list }
import ./row_dialogs { open_details }
import ./screens
import ./words { money, name_of }

// `measure` says what kind of sum the stake is.
pub data Advice { title: Text, detail: Text, measure: Text, button: Text }

pub fn advice_for(risk: Risk, today: Date) -> Advice {
  match risk.concern {
    :send_list(by) => Advice {
      title: if by < today {
        "Your list was due {when(by, today)}"
      } else {
        "Your list is due {when(by, today)}"
      },
      detail: "The deadline is {locale.date(by)}. If you need longer, ask for that in writing.",
      measure: "at stake",
      button: "Mark as sent",
    }
    :replace(by, rows) => Advice {
      title: "Time to replace things ends {when(by, today)}",
      detail: "Money withheld on {rows.with_noun("row", "rows")} lapses after {locale.date(by)}.",
      measure: "at stake",
      button: "See the rows",
    }
    :lapsed(since) => Advice {
      title: "Time to replace things ended {when(since, today)}",
      detail: "Ask your insurer for an extension, and enter the new date if they agree.",
      measure: "has lapsed",
      button: "Change the date",
    }
    :send_receipts => Advice {
      title: "Send your receipts",
      detail: "Your insurer won't pay for what you've replaced until you ask.",
      measure: "not yet asked for",
      button: "Ask for it",
    }
    :chase => Advice {
      title: "Chase your insurer",
      detail: "You asked for this {days_to_pay} or more days ago. If it has come, record the payment.",
      measure: "still waiting",
      button: "See payments",
    }
    :missing_term(term) => Advice {
      title: "Enter {term_words(term)}",
      detail: if term == :fire_date {
        "Until you do, a receipt of any age counts."
      } else {
        "Until you do, the estimate supposes that there's none."
      },
      measure: "depends on it",
      button: "Enter it",
    }
    :incomplete(item, gaps, guess) => row_advice(item, gaps, guess, risk.stake)
  }
}

fn row_advice(item: Item, gaps: [Gap], guess: Guess?, stake: Int) -> Advice {
  effect = if guess is some(guessed) and stake > 0 {
    "It isn't counted yet. This guess goes by {grounds_words(guessed)}."
  } else if gaps.has(:price) or gaps.has(:category) {
    "It isn't counted yet."
  } else if stake > 0 {
    "For now it's counted as if it were very old."
  } else {
    "It's counted, but your insurer will ask."
  }

  Advice {
    title: "{name_of(item.name)} has no {gaps.map(gap => gap.name).join(" or ")}",
    detail: "{item.room} · {effect}",
    measure: if gaps.has(:price) { "more, at a guess" } else { "more, at most" },
    button: "Fill it in",
  }
}

fn grounds_words(guess: Guess) -> Text {
  match guess.grounds {
    :other_prices => "your other prices"
    :adjusters_value => "the adjuster's value, at {money(guess.price.units)} each"
  }
}

table term_words(term: Term) -> Str {
  :deductible    => "your deductible"
  :overall_limit => "your overall limit"
  :list_due      => "the deadline for your list"
  :replace_by    => "the deadline for replacing things"
  :fire_date     => "the day of the fire"
}

fn when(day: Date, today: Date) -> Text {
  match time.days_between(today, day) {
    -1 => "yesterday"
    0 => "today"
    1 => "tomorrow"
    days if days < 0 => "{-days} days ago"
    days => "in {days} days"
  }
}

pub fn act_on(concern: Concern) {
  match concern {
    :send_list(_) => mark_list(true)
    :replace(_, _) => Window.focus("to-replace")
    :lapsed(_) => go_to_term(:replace_by)
    :send_receipts => {
      screens.show(:payments)
      Window.focus("prepare")
    }
    :chase => screens.show(:payments)
    :missing_term(term) => go_to_term(term)
    :incomplete(item, gaps, _) => {
      open_details(item.id)
      if gaps.first() is some(gap) { Window.focus("details-{gap.name}") }
    }
  }
}

fn go_to_term(term: Term) {
  screens.show(:policy)
  Window.focus(term.name)
}
