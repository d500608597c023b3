// A search counts within a rare value in another way, which mustn't show in its answers.
import subgroups { Study }
import ./helpers/answers { listed, summary }
import ./helpers/orders { batch, flag }

// Store "a" is exactly one record in 32, and "b" is just over that.
test "a value that's just rare is listed like one that just isn't" {
  orders = batch(('a', true), 50, 40)
    + batch(('a', false), 50, 0)
    + batch(('b', true), 50, 40)
    + batch(('b', false), 52, 0)
    + batch(('c', true), 1500, 10)
    + batch(('c', false), 1498, 70)
  var study = Study.new(orders, order => order.is_hit)
  study.add_category("store", order => "{order.kind.0}")
  study.add_flag("night", order => order.kind.1)
  expect listed(study.search(20, top: 4)) == [
    `store = "a" and night: 37.5`,
    `store = "b" and night: 37.5`,
    `store = "a": 35.0`,
    `store = "b": 34.9`,
  ]
}

data Sale { is_old: Bool = false, store: Text, card: Text }

test "values may be rare among all the records, and common among those that are left" {
  orders = batch(Sale { is_old: true, store: "c", card: "x" }, 6000, 600)
    + batch(Sale { store: "a", card: "y" }, 40, 30)
    + batch(Sale { store: "a", card: "x" }, 60, 0)
    + batch(Sale { store: "c", card: "y" }, 60, 0)
    + batch(Sale { store: "c", card: "x" }, 240, 10)
  var study = Study.new(orders, order => order.is_hit)
  study.add_flag("old", order => order.kind.is_old)
  study.add_category("store", order => order.kind.store)
  study.add_category("card", order => order.kind.card)
  expect listed(study.search(20, top: 1)) == [`store = "a" and card = "y": 26.0`]
  expect summary(study.breakdown(20, known: [[flag("old")]])) == [
    "old: 6000 600 433.3 -",
    `store = "a" and card = "y": 40 30 28.9 8.7`,
    "everything else: 360 10 - -",
  ]
}
