// What a statement takes for a farm's charges, and gives back for those that were canceled.

import sql { Row }
import time { YearMonth }
import ./pricing { Billed, Euros }

// `taken` is what earlier statements took for it, less what they refunded.
pub data Charge {
  id: Int,
  amount: Billed,
  from_month: YearMonth,
  per_month: Billed? = none,
  is_canceled: Bool = false,
  taken: Euros = 0,
} where 0 <= taken <= amount

pub Charge is Row

// `taken` is negative for a refund, and `owed` is what the charge owes afterward.
pub data Deduction { charge_id: Int, taken: Euros, owed: Euros }
pub Deduction is Row

// `balance` is what the statement comes to without them. `charges` have to be in the order of their
// turns.
pub fn deduct(charges: [Charge], month: YearMonth, balance: Euros) -> List<Deduction> {
  require charges.is_sorted_by(each => (each.from_month, each.id))

  var left = balance + charges.filter(each => each.is_canceled).sum(each => each.taken)
  var deductions = List<Deduction>()
  for charge in charges {
    if charge.is_canceled {
      if charge.taken > 0 {
        deductions.push(Deduction { charge_id: charge.id, taken: -charge.taken, owed: 0 })
      }
    } else if charge.from_month <= month {
      owed = charge.amount - charge.taken
      taken = min(min(owed, charge.per_month else owed), left)
      if taken > 0 {
        deductions.push(Deduction { charge_id: charge.id, taken, owed: owed - taken })
        left -= taken
      }
    }
  }

  deductions
}
