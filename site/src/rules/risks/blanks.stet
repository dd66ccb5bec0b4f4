// The risks of what hasn't been filled in: the policy's terms, and the rows' details.
import time { Date }
import ../estimate { Estimate }
import ../gaps { best_gain, gaps_of, guess_price, middle_price }
import ../policy { Policy }
import ../sheet { Sheet }
import ./risk { Risk, Term }
import ./stakes { is_true_incomplete_row, lacks }

// A term's stake is the part of the estimate that can't be trusted without it.
pub fn missing_term_risks(policy: Policy, found: Estimate) -> List<Risk> {
  claim every risk in result {
    risk.concern is :missing_term(term)
      and lacks(policy, term)
      and risk.stake == match term {
        :replace_by => found.paid.recoverable
        :fire_date => found.paid.claimable
        else => found.paid.through(:recoverable)
      }
  }

  claim every term: Term {
    if lacks(policy, term) {
      any risk in result { risk.concern == :missing_term(term) }
    }
  }

  paid = found.paid
  terms = [
    (Term.deductible, policy.deductible is none, paid.total()),
    (Term.overall_limit, policy.overall_limit is none, paid.total()),
    (Term.list_due, policy.list_due is none and not policy.is_list_sent, paid.total()),
    (Term.replace_by, policy.replace_by is none and policy.pays_replacement, paid.recoverable),
    (Term.fire_date, policy.fire_date is none, paid.claimable),
  ]
  terms
    .filter(((_, is_missing, _)) => is_missing)
    .map(((term, _, stake)) => Risk { concern: :missing_term(term), stake })
}

pub fn incomplete_row_risks(sheet: Sheet, found: Estimate, today: Date) -> List<Risk> {
  claim if found.is_for(sheet.items, sheet.policy, today) {
    every risk in result { is_true_incomplete_row(risk, sheet, today) }
  }

  claim every item in sheet.items {
    gaps_of(item, sheet.policy).is_empty() or any risk in result {
      risk.concern is :incomplete(row, gaps, _)
        and row == item
        and gaps == gaps_of(item, sheet.policy)
    }
  }

  middle = middle_price(sheet.items)
  sheet.items.filter_map(item => {
    gaps = gaps_of(item, sheet.policy)
    if gaps.is_empty() { return none }
    guess = guess_price(item, middle)
    stake = best_gain(item, guess?.price, sheet, found, today)
    some(Risk { concern: :incomplete(item, gaps, guess), stake })
  })
}
