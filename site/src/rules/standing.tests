// Payments, requests and edits in any order, beside a plain model. The model knows each receipt by
// a store name of its own, and never looks at the marks that the code puts on them.
import json
import random
import ./adjuster { enter_value }
import ./generators { Draw }
import ./item { Receipt }
import ./ledger { Payment, Request }
import ./lines { Line, lines_of }
import ./model { last_day, plain_paid }
import ./policy { Usd }
import ./receipts { add_receipt, remove_receipt }
import ./requests { next_request, send_request }
import ./risks { risks_of }
import ./samples { today }

data Envelope { age: Int, stores: List<Text>, printed: Request }
data Model { checks: List<Int> = [], list_age: Int? = none, envelopes: List<Envelope> = [] }

fn Model.has_sent(self, store: Str, days: Int) -> Bool {
  @envelopes.any(envelope => envelope.age >= days and envelope.stores.has(store))
}

fn plain_due(items: [Item], sheet: Sheet) -> Int {
  paid = plain_paid(items, sheet.policy, today)
  paid.first + paid.claimable
}

fn Model.waiting(self, sheet: Sheet, days: Int) -> Int {
  if (@list_age else -1) < days { return 0 }
  var items = copy sheet.items
  for edit item in items {
    item.receipts.retain(receipt => @has_sent(receipt.store, days))
  }

  max(min(plain_due(items, sheet), plain_due(sheet.items, sheet)) - @checks.sum(), 0)
}

fn Model.unasked(self, sheet: Sheet) -> Int {
  max(plain_due(sheet.items, sheet) - @checks.sum() - @waiting(sheet, 0), 0)
}

fn Model.to_send(self, sheet: Sheet) -> List<Text> {
  if @list_age is none { return [] }
  sheet.items.flat_map(item => item.receipts.filter_map(it => {
    (from, to) = (sheet.policy.fire_date else it.date, last_day(item, sheet.policy) else it.date)
    if from <= it.date <= to and not @has_sent(it.store, 0) { some(copy it.store) } else { none }
  }))
}

fn Model.check(self, sheet: Sheet) {
  found = estimate(sheet.items, sheet.policy, today)
  (due, received) = (plain_due(sheet.items, sheet), @checks.sum())
  stands = standing_of(sheet, found, today)
  expect stands == Standing {
    received,
    waiting: @waiting(sheet, 0),
    unasked: @unasked(sheet),
    ahead: max(received - due, 0),
  }

  expect stands.received + stands.owed() - stands.ahead == due
  expect sheet.ledger.requests.map(kept => kept.request) == @envelopes.map(it => it.printed)
  sent = @envelopes.flat_map(envelope => envelope.printed.lines.map(line => line.store))
  expect Set.of(sent).size == sent.size

  risks = risks_of(sheet, found, today)
  to_ask = if @list_age is none { 0 } else { @unasked(sheet) }
  expect risks.filter(risk => risk.concern == :send_receipts).map(risk => risk.stake)
    == [to_ask].filter(stake => stake > 0)
  expect risks.filter(risk => risk.concern == :chase).map(risk => risk.stake)
    == [@waiting(sheet, 30)].filter(stake => stake > 0)
}

fn grid_of(sheet: Sheet) -> List<Line> {
  lines_of(sheet, estimate(sheet.items, sheet.policy, today).rows())
}

fn days_ago(days: Int) -> Date { today.plus_days(-days) else panic("it's near today") }

fn Model.send(edit self, edit sheet: Sheet, age: Int) {
  stores = @to_send(sheet)
  shown = next_request(sheet, estimate(sheet.items, sheet.policy, today), today)
  expect (shown is none) == stores.is_empty()
  if shown is some(printed) {
    expect printed.lines.map(line => line.store) == stores and printed.asked == @unasked(sheet)
    if age >= 0 { @envelopes.push(Envelope { age, stores, printed }) }
  }

  send_request(edit sheet, days_ago(age), today)
}

// Takes one step that mustn't change the estimate.
fn Model.correspond(edit self, edit sheet: Sheet, edit rng: random.Rng) {
  age = [-1, 0, 29, 30, 31][rng.below(5)]
  match rng.below(8) {
    0 => {
      cents = rng.below(400_00) + 1
      sheet.ledger.add_payment(Payment { date: days_ago(age), amount: Usd.units(cents) }, today)
      if age >= 0 { @checks.push(cents) }
    }
    1 if not @checks.is_empty() => {
      at = rng.below(@checks.size)
      sheet.ledger.remove_payment(copy sheet.ledger.payments[at].id)
      _ = @checks.remove(at)
    }
    2 if not @envelopes.is_empty() => {
      at = rng.below(@envelopes.size)
      sheet.ledger.take_back(copy sheet.ledger.requests[at].id)
      _ = @envelopes.remove(at)
    }
    3 => {
      sheet.policy.mark_list(false, today)
      sheet.policy.mark_list(age >= 0, today)
      sheet.policy.date_list(days_ago(age), today)
      @list_age = if age >= 0 { age } else { none }
    }
    else => @send(edit sheet, age)
  }
}

fn edit_a_row(edit sheet: Sheet, edit rng: random.Rng, edit draw: Draw, store: Text) {
  item = copy sheet.items[rng.below(sheet.items.size)]
  match rng.below(11) {
    0 if item.receipts.first() is some(receipt) => remove_receipt(edit sheet, item.id, receipt)
    1 => sheet.update(Item { ..item, quantity: rng.below(6) + 1 })
    2 => sheet.update(Item { ..item, extended_to: days_ago(rng.below(5)) })
    3 => sheet.duplicate(item.id)
    4 if sheet.items.size > 1 => sheet.remove([item.id])
    5 => enter_value(edit sheet, item.id, draw.value(item))
    6 => enter_value(edit sheet, item.id, none)
    else => add_receipt(edit sheet, item.id, Receipt { ..draw.receipt(item), store })
  }
}

test "the figures, requests and To do entries follow a plain model, step by step" (seed: Int) {
  set_time_limit(120s)
  var draw = Draw(seed), rng = random.new(seed)
  var sheet = draw.sheet()
  for item in copy sheet.items {
    receipts = List.filled_by(item.receipts.size, at => Receipt {
      ..item.receipts[at],
      store: "Row {item.id}, receipt {at}",
    })

    sheet.update(Item { ..item, receipts })
  }

  sheet.policy.is_list_sent = true
  var model = Model { list_age: 1000 }
  for step in 0..20 {
    if rng.below(2) == 0 {
      edit_a_row(edit sheet, edit rng, edit draw, "Step {step}")
    } else {
      before = grid_of(sheet)
      model.correspond(edit sheet, edit rng)
      expect grid_of(sheet) == before
    }

    model.check(sheet)
  }

  expect json.try_decode<Sheet>(json.encode(sheet)) == sheet
}
