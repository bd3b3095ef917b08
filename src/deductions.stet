// What a statement takes for a farm's charges, and gives back for those that were canceled.

import sql { Row }
import time { YearMonth }
import ./pricing { Billed, Euros }

// `taken` is what earlier statements took for it, less what they refunded.
pub data Charge {
  id: Int,
  description: Text,
  amount: Billed,
  from_month: YearMonth,
  per_month: Billed? = none,
  is_canceled: Bool = false,
  taken: Euros = 0,
} where 0 <= taken <= amount

pub Charge is Row

// `taken` is negative for a refund, and `owed` is what the charge owes afterward. It has its own
// `description`, so that mending the charge doesn't change a statement that's been issued.
pub data Deduction { charge_id: Int, description: Text, taken: Euros, owed: Euros }
pub Deduction is Row

// `balance` is what the statement comes to without them. `charges` have to be in the order of their
// turns.
pub fn deduct(charges: [Charge], month: YearMonth, balance: Euros) -> List<Deduction> {
  require charges.is_sorted_by(each => (each.from_month, each.id))

  spec available = balance + refunds_due(charges)

  // Each charge has its share, in its turn, unless that's nothing.
  claim result.map(each => (each.charge_id, each.taken.units))
    == shares(charges, month, available.units)

  // All that was taken for a canceled charge comes back, and no other gets more than its amount.
  claim every made in result {
    any charge in charges {
      charge.id == made.charge_id
        and charge.description == made.description
        and if charge.is_canceled {
          made.taken < 0 and charge.taken + made.taken == 0 and made.owed == 0
        } else {
          made.taken > 0
            and made.owed >= 0
            and charge.taken + made.taken + made.owed == charge.amount
        }
    }
  }

  claim every charge in charges {
    if charge.is_canceled and charge.taken > 0 {
      any made in result {
        made.charge_id == charge.id and charge.taken + made.taken == 0
      }
    }
  }

  // They never take more than there is.
  claim 0 <= result.sum(each => each.taken) + refunds_due(charges) <= max(available, 0)

  var left = balance + charges.filter(each => each.is_canceled).sum(each => each.taken)
  var deductions = List<Deduction>()
  for at, charge in charges {
    invariant deductions.map(each => (each.charge_id, each.taken.units))
      == shares(charges[..at], month, available.units)
    invariant left.units == left_after(charges[..at], month, available.units)
    invariant left + deductions.sum(each => each.taken) + refunds_due(charges[..at]) == available
    invariant min(available, 0) <= left <= available

    if charge.is_canceled {
      if charge.taken > 0 {
        deductions.push(Deduction {
          charge_id: charge.id,
          description: charge.description,
          taken: -charge.taken,
          owed: 0,
        })
      }
    } else if charge.from_month <= month {
      owed = charge.amount - charge.taken
      taken = min(min(owed, charge.per_month else owed), left)
      if taken > 0 {
        deductions.push(Deduction {
          charge_id: charge.id,
          description: charge.description,
          taken,
          owed: owed - taken,
        })

        left -= taken
      }
    }
  }

  deductions
}

pub spec fn refunds_due(charges: [Charge]) -> Euros {
  charges.filter(each => each.is_canceled).sum(each => each.taken)
}

// The rest count in cents. This has each charge's id and its share.
spec fn shares(charges: [Charge], month: YearMonth, available: Int) -> [(Int, Int)] {
  last = charges.last() else return []
  earlier = charges[..charges.size - 1]
  cents = share(last, month, left_after(earlier, month, available))
  shares(earlier, month, available) + if cents == 0 { [] } else { [(last.id, cents)] }
}

// `available` already has the refunds.
spec fn left_after(charges: [Charge], month: YearMonth, available: Int) -> Int {
  last = charges.last() else return available
  left = left_after(charges[..charges.size - 1], month, available)
  left - max(share(last, month, left), 0)
}

spec fn share(charge: Charge, month: YearMonth, left: Int) -> Int {
  if charge.is_canceled { return -charge.taken.units }
  if charge.from_month > month or left <= 0 { return 0 }
  most = min(charge.amount.units - charge.taken.units, left)
  if charge.per_month is some(installment) { min(most, installment.units) } else { most }
}
