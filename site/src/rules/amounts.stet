// The arithmetic of a claim: adding up, limits, the deductible, and sharing a payment out.

pub type Cents = Int where it >= 0

// A thing's share of the adjuster's value may not be whole cents. So within a row, a cent is split
// into one part for each thing, and one thing's share of so many cents is just that many parts.
pub type CentParts = distinct Int

// Money in the three stages at which a policy pays it. Limits and the deductible use up the stages
// in this order, so nothing that happens at a later stage can change an earlier one.
pub data Amounts {
  first: Cents = 0,        // It's paid before anything has been replaced.
  claimable: Cents = 0,    // It was withheld, and there's now a receipt for it.
  recoverable: Cents = 0,  // It's withheld, and there's still time to get a receipt for it.
}

pub fn Amounts.total(self) -> Cents {
  claim result == @through(:recoverable)

  @first + @claimable + @recoverable
}

// Claims name a stage to say one thing of all three.
pub type Stage = first | claimable | recoverable

// What's been paid by the end of `stage`.
pub spec fn Amounts.through(self, stage: Stage) -> Int {
  match stage {
    :first => @first
    :claimable => @first + @claimable
    :recoverable => @first + @claimable + @recoverable
  }
}

pub fn Amounts.fits_in(self, other: Amounts) -> Bool {
  @first <= other.first and @claimable <= other.claimable and @recoverable <= other.recoverable
}

pub spec fn adds_up(parts: [Amounts], whole: Amounts) -> Bool {
  parts.sum(part => part.first) == whole.first
    and parts.sum(part => part.claimable) == whole.claimable
    and parts.sum(part => part.recoverable) == whole.recoverable
}

pub fn add_up(parts: [Amounts]) -> Amounts {
  claim adds_up(parts, result)

  Amounts {
    first: parts.sum(part => part.first),
    claimable: parts.sum(part => part.claimable),
    recoverable: parts.sum(part => part.recoverable),
  }
}

// One limit covers all three stages together. None means that there's no limit.
pub fn Amounts.limited_to(self, limit: Cents?) -> Amounts {
  claim result.fits_in(self)
  claim if limit is some(most) {
    result.first == min(@first, most)
      and result.first + result.claimable == min(@first + @claimable, most)
      and result.through(:recoverable) == min(@through(:recoverable), most)
  } else {
    result == self
  }

  room = limit else return self
  first = min(@first, room)
  claimable = min(@claimable, room - first)
  Amounts { first, claimable, recoverable: min(@recoverable, room - first - claimable) }
}

// A later stage gives up only the part of the deductible that the earlier ones couldn't meet.
pub fn Amounts.less(self, deductible: Cents) -> Amounts {
  claim result.fits_in(self)
  claim result.first == max(@first - deductible, 0)
  claim result.first + result.claimable == max(@first + @claimable - deductible, 0)
  claim result.through(:recoverable) == max(@through(:recoverable) - deductible, 0)

  taken = @limited_to(deductible)
  Amounts {
    first: @first - taken.first,
    claimable: @claimable - taken.claimable,
    recoverable: @recoverable - taken.recoverable,
  }
}

// True if `share` is within a cent of the part of `paid` that `ask` is of `whole`.
spec fn is_in_proportion(share: Int, ask: Int, paid: Int, whole: Int) -> Bool {
  -max(whole, 1) < share * whole - paid * ask < max(whole, 1)
}

pub spec fn Amounts.is_fair_share(self, ask: Amounts, paid: Amounts, whole: Amounts) -> Bool {
  is_in_proportion(@first, ask.first, paid.first, whole.first)
    and is_in_proportion(@claimable, ask.claimable, paid.claimable, whole.claimable)
    and is_in_proportion(@recoverable, ask.recoverable, paid.recoverable, whole.recoverable)
}

// Shares `paid` out in proportion to `asks`, stage by stage.
pub fn share_out(paid: Amounts, asks: [Amounts]) -> List<Amounts> {
  proved require paid.first <= asks.sum(ask => ask.first)
  proved require paid.claimable <= asks.sum(ask => ask.claimable)
  proved require paid.recoverable <= asks.sum(ask => ask.recoverable)
  claim result.size == asks.size and adds_up(result, paid)
  claim every i in 0..asks.size { result[i].fits_in(asks[i]) }
  claim every whole: Amounts {
    if adds_up(asks, whole) {
      every i in 0..asks.size { result[i].is_fair_share(asks[i], paid, whole) }
    }
  }

  first = share_cents(paid.first, asks.map(ask => ask.first))
  claimable = share_cents(paid.claimable, asks.map(ask => ask.claimable))
  recoverable = share_cents(paid.recoverable, asks.map(ask => ask.recoverable))
  List.filled_by(asks.size, i => Amounts {
    first: first[i],
    claimable: claimable[i],
    recoverable: recoverable[i],
  })
}

// Each share's fraction of a cent is carried to the next, so that no cent is lost or made up.
fn share_cents(paid: Cents, asks: [Cents]) -> List<Cents> {
  proved require paid <= asks.sum()
  claim result.size == asks.size and result.sum() == paid
  claim every i in 0..asks.size { result[i] <= asks[i] }
  claim every i in 0..asks.size { is_in_proportion(result[i], asks[i], paid, asks.sum()) }

  whole = i128(max(asks.sum(), 1))
  var shares = List<Cents>(), carry = i128(0)
  for at, ask in asks {
    invariant 0 <= carry < whole and shares.sum() * whole + carry == paid * asks[..at].sum()

    invariant shares.size == at and every i in 0..at { shares[i] <= asks[i] }
    invariant every i in 0..at { is_in_proportion(shares[i], asks[i], paid, asks.sum()) }

    due = i128(paid) * i128(ask) + carry
    prove due < whole * (ask + 1)
    shares.push(Int(due / whole))
    carry = due % whole
  }

  shares
}
