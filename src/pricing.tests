const price = Price { protein_per_kg: 7, fat_per_kg: 4.5, charge_per_liter: 0.04 }

// 1,000 liters weigh 1,030 kg, so this is 36.05 kg at €7 and 43.26 kg at €4.50, less €40.
expect worth(1000, Contents { fat: 4.2, protein: 3.5 }, price) == 407.02
expect worth(0, Contents { fat: 4.2, protein: 3.5 }, price) == 0

test "half a cent is rounded up" {
  fat_only = Price { protein_per_kg: 0, fat_per_kg: 1, charge_per_liter: 0 }
  expect worth(10, Contents { fat: 5, protein: 3 }, fat_only) == 0.52     // 0.515
  expect worth(10, Contents { fat: 4.99, protein: 3 }, fat_only) == 0.51  // 0.51397
}

test "milk that's worth less than its charge is worth nothing" {
  expect worth(1000, Contents { fat: 0.01, protein: 0.01 }, price) == 0
}

test "the largest collection fits at the highest price" {
  highest = Price { protein_per_kg: 100, fat_per_kg: 100, charge_per_liter: 0 }
  expect worth(100_000, Contents { fat: 20, protein: 20 }, highest) == 4_120_000
}

test "half a cent of levy or VAT is rounded up" {
  expect levy_on(1010, 387.16, Price { ..price, levy_per_liter: 0.0035 }) == 3.54  // 3.535
  expect levy_on(1, 0.38, Price { ..price, levy_per_liter: 0.00499 }) == 0
  expect vat_on(1, Price { ..price, vat_percent: 4.5 }) == 0.05
  expect vat_on(49.99, Price { ..price, vat_percent: 0.01 }) == 0  // 0.004999
}

test "a levy is never more than the milk's value" {
  value: Euros = each(0, 383.33, 999.99)
  expect levy_on(1000, value, Price { ..price, levy_per_liter: 1 }) == value
}
