import keys { KeyChecks }
import tasks
import server/scenarios
import ./scene { admin, answer_of, column, new_user, post_charge, with_cooperative }

with scenarios, Keys, KeyChecks = scene.fake_keys()

test "a manager makes a charge, which only its own farm's farmer can read" {
  with_cooperative(() => {
    made = post_charge("A", 500, per_month: 200)
    expect made.status() == 201 and post_charge("B", 300, farm_id: 2).json_at("per_month") == "null"
    expect made.body
      == `{"id":1,"farm_id":1,"reference":"A","description":"Feed A","amount":500.00,`
        + `"from_month":"2026-01","per_month":200.00,"is_canceled":false,"taken":0.00,"owed":500.00}`
    expect post_charge("C", 1, farm_id: 4).status() == 404
    expect column(admin().get("/charges"), "reference") == ["A", "B"]
    expect column(admin().get("/charges?farm_id=2"), "reference") == ["B"]

    aoife = new_user("aoife", :farmer, 1)
    expect aoife.get("/charges/1").body == made.body and aoife.get("/charges/2").status() == 404
    expect column(aoife.get("/charges"), "reference") == ["A"]
    expect aoife.get("/charges?farm_id=2").int_at("items.size") == 0
    expect aoife.delete("/charges/1").status() == 403
  })
}

test "a charge's fields are checked" {
  with_cooperative(() => {
    body = `{"reference":"A","description":"Feed","amount":1000000,"from_month":"2026-01","per_month":0.01}`
    for sum in ["0", "-1", "1.005", "1000000.01"] {
      for field in ["1000000", "0.01"] {
        expect admin().post("/farms/1/charges", body.replace(field, sum)).status() == 400
      }
    }

    wrong: List<(Text, Text)> = [
      ("A", "a"),
      ("Feed", ""),
      ("Feed", "é".repeat(101)),
      ("2026-01", "2026-13"),
    ]
    for (field, value) in wrong {
      expect admin().post("/farms/1/charges", body.replace(field, value)).status() == 400
    }

    expect admin().post("/farms/1/charges", body.replace("Feed", "é".repeat(100))).status() == 201
  })
}

test "a reference is given once, even to requests that race, and a cancellation doesn't free it" {
  with_cooperative(() => {
    answers = tasks.map_index(3, task => answer_of(post_charge("A", 500, farm_id: task + 1)))
    expect answers.sorted() == ["201", "reference_taken", "reference_taken"]

    id = admin().get("/charges").int_at("items.0.id")
    for _ in 0..2 { expect admin().delete("/charges/{id}").status() == 204 }
    expect scene.rows_at(admin().get("/charges"), "items", "is_canceled owed") == ["true 0.00"]
    expect answer_of(post_charge("A", 500)) == "reference_taken"
    expect admin().delete("/charges/99").status() == 404
  })
}
