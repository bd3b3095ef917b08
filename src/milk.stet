import sql { Row }
import time { Date }
import ./pricing { Contents, Liters, Percent }

// One collection, with what the creamery has said of its load and the lab of its sample. Only the
// lab's own figures are here, and never an estimate.
pub data Collection {
  id: Int,
  farm_id: Int,
  day: Date,
  liters: Liters,
  is_load_rejected: Bool = false,
  // A manager has agreed to pay for it without waiting for the lab's verdict.
  is_released: Bool = false,
  // The lab's verdict on antibiotics and the like.
  passed: Bool? = none,
  fat: Percent? = none,
  protein: Percent? = none,
  // The day from which its farm is registered for VAT, and so gets none at the flat rate.
  registered_from: Date? = none,
}

pub Collection is Row

pub fn Collection.tested_contents(self) -> Contents? {
  Contents { fat: try @fat, protein: try @protein }
}

pub fn Collection.gets_vat(self) -> Bool {
  if @registered_from is some(first_day) { @day < first_day } else { true }
}

// This is true of any that come from the database, where the id is the key.
pub spec fn has_distinct_ids(collections: [Collection]) -> Bool {
  every later in 0..collections.size {
    every earlier in 0..later { collections[earlier].id != collections[later].id }
  }
}
