// The missing details and the deadlines, ranked by the money that hangs on each.
import time { Date }
import ./amounts { Cents }
import ./estimate { Estimate, estimate }
import ./gaps { Gap, best_gain, gaps_of, typical_price }
import ./item { Item }
import ./policy { Policy }
import ./sheet { Sheet }
import ./valuation { deadline_of }

// A deadline counts as approaching once it's this near.
pub const approaching_days = 60

pub type Term = deductible | overall_limit | list_due | replace_by

pub type Concern =
  | send_list(by: Date)
  | replace(by: Date, rows: Int)
  | lapsed(since: Date)
  | missing_term(Term)
  | incomplete(item: Item, gaps: List<Gap>)

pub data Risk { concern: Concern, stake: Cents }

pub fn Risk.is_distant(self, today: Date) -> Bool {
  match @concern {
    :send_list(by) | :replace(by, _) => time.days_between(today, by) > approaching_days
    else => false
  }
}

// The largest stake comes first, but distant deadlines come last. `found` is the sheet's estimate.
pub fn risks_of(sheet: Sheet, found: Estimate, today: Date) -> List<Risk> {
  deadlines =
    sending(sheet.policy, found) + replacing(sheet.policy, found) + lapsed(sheet, found, today)
  details = missing_terms(sheet.policy, found) + incomplete_rows(sheet, found, today)
  (deadlines + details).sorted_by(risk => (risk.is_distant(today), -risk.stake))
}

fn sending(policy: Policy, found: Estimate) -> List<Risk> {
  by = policy.list_due else return []
  if policy.is_list_sent {
    []
  } else {
    [Risk { concern: :send_list(by), stake: found.paid.total() }]
  }
}

// Rows may have extensions, so there's a risk for each different last day.
fn replacing(policy: Policy, found: Estimate) -> List<Risk> {
  var waiting = Map<Date, List<Cents>>()
  for _, row in found.rows() {
    if row.paid.recoverable > 0 and deadline_of(row.item, policy) is some(by) {
      waiting.get_or_insert(by, []).push(row.paid.recoverable)
    }
  }

  waiting.map((by, sums) => Risk { concern: :replace(by, sums.size), stake: sums.sum() })
}

// Money that has lapsed stays on the list, since an extension would bring it back.
fn lapsed(sheet: Sheet, found: Estimate, today: Date) -> List<Risk> {
  since = sheet.items.filter_map(item => deadline_of(item, sheet.policy)).min() else return []
  if since >= today { return [] }
  extended = Policy { ..sheet.policy, replace_by: today }
  stake = estimate(sheet.items, extended, today).paid.total() - found.paid.total()
  if stake > 0 { [Risk { concern: :lapsed(since), stake }] } else { [] }
}

// A term's stake is the part of the estimate that can't be trusted without it.
fn missing_terms(policy: Policy, found: Estimate) -> List<Risk> {
  paid = found.paid
  terms = [
    (Term.deductible, policy.deductible is none, paid.total()),
    (Term.overall_limit, policy.overall_limit is none, paid.total()),
    (Term.list_due, policy.list_due is none and not policy.is_list_sent, paid.total()),
    (Term.replace_by, policy.replace_by is none and policy.pays_replacement, paid.recoverable),
  ]
  terms
    .filter(((_, is_missing, _)) => is_missing)
    .map(((term, _, stake)) => Risk { concern: :missing_term(term), stake })
}

fn incomplete_rows(sheet: Sheet, found: Estimate, today: Date) -> List<Risk> {
  typical = typical_price(sheet.items)
  sheet.items.filter_map(item => {
    gaps = gaps_of(item, sheet.policy)
    if gaps.is_empty() { return none }
    some(Risk {
      concern: :incomplete(item, gaps),
      stake: best_gain(item, typical, sheet, found, today),
    })
  })
}
