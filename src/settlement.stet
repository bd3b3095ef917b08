// Adds up a statement from its lines, its farm's charges and any debt that's brought forward.

import json { Json }
import sql { Row }
import time { YearMonth }
import ./deductions { Charge, Deduction, deduct }
import ./ledger { Line }
import ./pricing { Euros }

pub data Statement { lines: List<Line>, deductions: List<Deduction>, totals: Totals }

// Returns none if the farm gets no statement for the month.
pub fn settle(
  take lines: List<Line>,
  brought_forward: Euros,
  charges: [Charge],
  month: YearMonth,
) -> Statement? {
  spec balance = before_charges(old lines, brought_forward)

  // A line or a refund causes a statement, and a charge that's owed doesn't.
  claim (result is not none)
    == ((old lines).size > 0 or charges.any(each => each.is_canceled and each.taken > 0))
  claim if result is some(made) {
    made.lines == old lines
      and made.deductions == deduct(charges, month, balance)
      and made.totals == totals(old lines, made.deductions, brought_forward)
  }

  // Charges get only what would otherwise be paid. They never cause a debt, or add to one.
  claim if result is some(made) {
    made.totals.carried_forward == min(balance + deductions.refunds_due(charges), 0)
  }

  deducted = deduct(charges, month, before_charges(lines, brought_forward))
  if lines.is_empty() and not deducted.any(each => each.taken < 0) { return none }
  Statement { totals: totals(lines, deducted, brought_forward), lines, deductions: deducted }
}

fn before_charges(lines: [Line], brought_forward: Euros) -> Euros {
  brought_forward
    + lines.sum(line => line.amount)
    + lines.sum(line => line.vat)
    - lines.sum(line => line.levy)
}

// If corrections take back more than a month earns, nothing is paid, and the rest is carried to the
// next statement. So `brought_forward` and `carried_forward` are never above zero.
pub data Totals {
  brought_forward: Euros,
  collections: Euros,
  corrections: Euros,
  vat: Euros,
  levies: Euros,
  // What's taken for charges, less refunds.
  charges: Euros,
  payment: Euros,
  carried_forward: Euros,
}

pub Totals is Json
pub Totals is Row

fn totals(lines: [Line], deductions: [Deduction], brought_forward: Euros) -> Totals {
  claim result.brought_forward == brought_forward
  claim result.collections
    == lines.filter(line => line.kind == :collection).sum(line => line.amount)
  claim result.corrections
    == lines.filter(line => line.kind == :correction).sum(line => line.amount)
  claim result.vat == lines.sum(line => line.vat) and result.levies == lines.sum(line => line.levy)
  claim result.charges == deductions.sum(each => each.taken)
  claim result.payment + result.carried_forward
    == brought_forward
      + lines.sum(line => line.amount)
      + result.vat
      - result.levies
      - result.charges

  // A farmer is never billed, and nothing that they're owed is held over.
  claim result.payment >= 0 and result.carried_forward <= 0
  claim result.payment == 0 or result.carried_forward == 0

  all_lines = lines.sum(line => line.amount)
  corrections = lines.filter(line => line.kind == :correction).sum(line => line.amount)
  (vat, levies) = (lines.sum(line => line.vat), lines.sum(line => line.levy))
  charges = deductions.sum(each => each.taken)
  balance = before_charges(lines, brought_forward) - charges
  Totals {
    brought_forward,
    collections: all_lines - corrections,
    corrections,
    vat,
    levies,
    charges,
    payment: max(balance, 0),
    carried_forward: min(balance, 0),
  }
}
