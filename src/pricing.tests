const price = Price { protein_per_kg: 7, fat_per_kg: 4.5, charge_per_liter: 0.04 }

// 1,000 liters weigh 1,030 kg, so this is 36.05 kg at €7 and 43.26 kg at €4.50, less €40.
expect worth(1000, Contents { fat: 4.2, protein: 3.5 }, price) == 407.02
expect worth(0, Contents { fat: 4.2, protein: 3.5 }, price) == 0

test "half a cent is rounded up" {
  fat_only = Price { protein_per_kg: 0, fat_per_kg: 1, charge_per_liter: 0 }
  expect worth(10, Contents { fat: 5, protein: 3 }, fat_only) == 0.52     // 0.515
  expect worth(10, Contents { fat: 4.99, protein: 3 }, fat_only) == 0.51  // 0.51397
}

test "milk that's worth less than its charge is worth nothing" {
  expect worth(1000, Contents { fat: 0.01, protein: 0.01 }, price) == 0
}

test "the largest collection fits at the highest price" {
  highest = Price { protein_per_kg: 100, fat_per_kg: 100, charge_per_liter: 0 }
  expect worth(100_000, Contents { fat: 20, protein: 20 }, highest) == 4_120_000
}
