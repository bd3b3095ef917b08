// What milk is worth, by the Irish A + B - C: a price for each kilogram of protein and of fat, less
// a charge for each liter that's processed. A levy comes off that value, and flat-rate VAT is
// added.

import json { Json }
import sql { Row }

pub type Euros = Decimal(2)
pub type Billed = Euros where 0.01 <= it <= 1_000_000
pub type Liters = Int where 0 <= it <= 100_000

// A share of the milk's weight. No cow's milk comes near the top of this range, which is there to
// refuse a misplaced point, as the bottom is to refuse a 0 that stands for "not tested".
pub type Percent = Hundredths where 0.01 <= it <= 20
pub type Hundredths = Decimal(2)

// Euros for each kilogram or liter.
pub type Rate = TenThousandths where 0 <= it <= 100
pub type TenThousandths = Decimal(4)

pub type LevyRate = HundredThousandths where 0 <= it <= 1
pub type HundredThousandths = Decimal(5)
pub type VatRate = Hundredths where 0 <= it <= 30

pub data Contents { fat: Percent, protein: Percent }

pub data Price {
  protein_per_kg: Rate,
  fat_per_kg: Rate,
  charge_per_liter: Rate,
  levy_per_liter: LevyRate = 0,
  vat_percent: VatRate = 0,
}

pub Price is Json
pub Price is Row

// A liter weighs 1.03 kg.
const liter_in_decagrams = 103

// Amounts are exact until the last step, in units of this many to the cent.
const parts_per_cent = 100_000_000

pub fn worth(liters: Liters, contents: Contents, price: Price) -> Euros {
  claim never panics

  // It's the nearest cent, and a half goes to the farmer.
  claim if exact_worth(liters, contents, price) >= 0 {
    -50_000_000 < result.units * 100_000_000 - exact_worth(liters, contents, price) <= 50_000_000
  }

  // However thin the milk is, a farmer is never charged for supplying it.
  claim result >= 0
  claim if exact_worth(liters, contents, price) < 0 { result == 0 }

  solids = contents.protein.units * price.protein_per_kg.units
    + contents.fat.units * price.fat_per_kg.units
  per_liter = solids * liter_in_decagrams - price.charge_per_liter.units * 1_000_000
  if per_liter < 0 { return 0 }
  Euros.units((liters * per_liter + parts_per_cent / 2) / parts_per_cent)
}

// In ten-billionths of a euro.
spec fn exact_worth(liters: Int, contents: Contents, price: Price) -> Int {
  protein_mg = liters * 103 * contents.protein.units
  fat_mg = liters * 103 * contents.fat.units
  protein_mg * price.protein_per_kg.units
    + fat_mg * price.fat_per_kg.units
    - liters * price.charge_per_liter.units * 1_000_000
}

pub proof fn richer_milk_is_never_worth_less(
  liters: Liters,
  thinner: Contents,
  richer: Contents,
  price: Price,
) {
  require thinner.fat <= richer.fat and thinner.protein <= richer.protein
  claim worth(liters, thinner, price) <= worth(liters, richer, price)
}

pub fn levy_on(liters: Liters, value: Euros, price: Price) -> Euros {
  // It's the nearest cent, with a half going up, unless that's more than the milk's value.
  spec error = result.units * 1000 - liters * price.levy_per_liter.units
  claim -500 < error <= 500 or (result == value and error <= -500)
  claim result <= value

  min(Euros.units((liters * price.levy_per_liter.units + 500) / 1000), value)
}

pub fn vat_on(value: Euros, price: Price) -> Euros {
  require value >= 0

  // It's the nearest cent, with a half going up.
  claim -5000 < result.units * 10_000 - value.units * price.vat_percent.units <= 5000

  Euros.units((value.units * price.vat_percent.units + 5000) / 10_000)
}
