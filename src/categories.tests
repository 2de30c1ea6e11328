import server/scenarios
import ./desk { add_category, hire, with_server }

with scenarios

test "a supervisor adds a category once, and all staff can read it" {
  with_server(() => {
    (sue, ann) = (hire("sue", "supervisor"), hire("ann", "agent"))
    expect add_category(ann, "ACID").status() == 403
    expect add_category(sue, "ACID").status() == 201
    expect add_category(sue, "ACID").text_at("error") == "category_exists"
    expect add_category(sue, "acid").status() == 400
    expect ann.get("/categories").text_at("items.0.code") == "ACID"
    expect desk.admin().get("/categories").status() == 403
  })
}

test "there are at most 250 categories" {
  with_server(() => {
    sue = hire("sue", "supervisor")
    for number in 0..250 { expect add_category(sue, "C{number}").status() == 201 }
    expect add_category(sue, "MORE").text_at("error") == "too_many_categories"
  })
}
