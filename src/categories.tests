import server/scenarios
import ./desk { add_category, forbid, hire, with_server }

with scenarios

test "a supervisor adds a category once, and all staff can read it" {
  with_server(() => {
    (sue, ann) = (hire("sue", "supervisor"), hire("ann", "agent"))
    expect add_category(ann, "ACID").status() == 403
    expect add_category(sue, "ACID").status() == 201
    expect add_category(sue, "ACID").text_at("error") == "category_exists"
    expect add_category(sue, "acid").status() == 400
    expect ann.get("/categories").text_at("items.0.code") == "ACID"
    expect desk.admin().get("/categories").status() == 403
  })
}

test "a pair is the same in either order" {
  with_server(() => {
    sue = hire("sue", "supervisor")
    for code in ["ACID", "FOOD"] { _ = add_category(sue, code) }
    expect forbid(sue, "FOOD", "ACID").status() == 201
    expect forbid(sue, "ACID", "FOOD").text_at("error") == "pair_exists"
    expect sue.get("/incompatibilities").json_at("items")
      == `[{"first":"ACID","second":"FOOD","reason":"unsafe together"}]`

    expect sue.delete("/incompatibilities/FOOD/ACID").status() == 204
    expect sue.delete("/incompatibilities/ACID/FOOD").status() == 404
  })
}

test "a pair needs two different categories that exist" {
  with_server(() => {
    sue = hire("sue", "supervisor")
    _ = add_category(sue, "ACID")
    expect forbid(sue, "ACID", "ACID").text_at("error") == "same_category"
    expect forbid(sue, "ACID", "FOOD").text_at("error") == "unknown_category"
  })
}

test "there are at most 250 categories" {
  with_server(() => {
    sue = hire("sue", "supervisor")
    for number in 0..250 { expect add_category(sue, "C{number}").status() == 201 }
    expect add_category(sue, "MORE").text_at("error") == "too_many_categories"
  })
}
