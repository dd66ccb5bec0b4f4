// One entry of the To do list: what the matter is, and the money that hangs on it.
import time { Date }
import ../amounts { Cents }
import ../gaps { Gap, Guess }
import ../item { Item }

// A deadline counts as approaching once it's this near.
pub const approaching_days = 60

// The insurer is worth chasing once they've had this long.
pub const days_to_pay = 30

pub type Term = deductible | overall_limit | list_due | replace_by | fire_date

pub type Concern =
  | send_list(by: Date)
  | replace(by: Date, rows: Int)
  | lapsed(since: Date)
  | send_receipts
  | chase
  | missing_term(Term)
  | incomplete(item: Item, gaps: List<Gap>, guess: Guess?)

pub data Risk { concern: Concern, stake: Cents }

pub fn Risk.is_distant(self, today: Date) -> Bool {
  match @concern {
    :send_list(by) | :replace(by, _) => time.days_between(today, by) > approaching_days
    else => false
  }
}
