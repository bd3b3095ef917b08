// The lab reports on each sample by its barcode, days after it was taken, or never.
import error
import json { Json }
import sql { Row }
import server/db { Page, Tx }
import server/http
import server/row
import server/row_ids { Id }
import server/verbs { Verbs }
import ./access { Lab, Results }
import ./labels { Code }
import ./paging { Paging }
import ./pricing { Percent }

pub fn add_routes(edit router: http.Router<access.Bearer>) {
  router.change("POST /results", report)
  router.change("DELETE /results/:sample", withdraw)
  router.query("GET /reports/unmatched-results", list_unmatched)
}

data Report is Json {
  sample: Code,
  passed: Bool? = none,
  fat: Percent? = none,
  protein: Percent? = none,
}

data LabResult { id: Id<Results>, sample: Text, passed: Bool?, fat: Percent?, protein: Percent? }
LabResult is Json { writes_null = true }
LabResult is Row

// The verdict and the contents may come apart, in either order. So a report replaces what it gives,
// and leaves the rest as it was.
fn report(lab: Lab, edit tx: Tx, new: Report) -> LabResult {
  if (new.fat is none) != (new.protein is none) {
    fail error.bad_request("Send fat and protein together.")
  }

  if new.fat is none and new.passed is none {
    fail error.bad_request("Send passed, or fat and protein, or all three.")
  }

  row.required(tx.execute_one<LabResult>("""
    insert into {access.editable_results(lab)} (sample, passed, fat, protein)
    values ({new.sample}, {new.passed}, {new.fat}, {new.protein})
    on conflict (sample) do update set
      passed = coalesce(excluded.passed, lab_result.passed),
      fat = coalesce(excluded.fat, lab_result.fat),
      protein = coalesce(excluded.protein, lab_result.protein)
    returning *
    """))
}

// For a result that was sent under the wrong barcode. The sample is then untested again.
fn withdraw(lab: Lab, edit tx: Tx, sample: Code) {
  tx.must_change("delete from {access.editable_results(lab)} where sample = {sample}")
}

fn list_unmatched(lab: Lab, edit tx: Tx, paging: Paging) -> Page<LabResult> {
  tx.page<LabResult>(access.unmatched_results(lab), "id", paging.page())
}
