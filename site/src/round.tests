import ./fixtures { march, marked, ridge_sheet }

fn sailed_ridge() -> Sheet { marked(ridge_sheet(), [1]) }

test "Ridge's sack joins its stock on its day, and the days without aren't owed" {
  (day, maize, beans, aboard) = each((9, 0, 12, 1), (10, 50, 6, 0), (11, 10, 0, 0))
  next = next_round(sailed_ridge(), march(day))
  ridge = next.shelters[0]
  expect (ridge.stock.maize.units, ridge.stock.beans.units) == (maize * 100, beans * 100)
  expect ridge.aboard.maize == aboard and next.terms.maize.warehouse == 99
  expect next.counted_on == march(day) and ridge.boat_id == 1
}

test "a round can't come before the count" {
  expect next_round(sailed_ridge(), Date {
    year: 2027,
    month: 2,
    day: 28,
  }) fails RoundRefusal.before_count
}

test "stock is rounded down once, and not every day" {
  var sheet = ridge_sheet()
  sheet.shelters[0].people = 1
  expect next_round(sheet, march(4)).shelters[0].stock.oil == 24.92
}

test "a stop whose day is before the count is delivered on the count's day" {
  var sheet = sailed_ridge()
  sheet.counted_on = march(12)
  expect next_round(sheet, march(13)).shelters[0].stock.maize == 50
}

test "a delivery may bring a stock to its limit, but not past it" {
  var sheet = sailed_ridge()
  sheet.shelters[0].stock.maize = 1_000_000
  sheet.shelters[0].reachable_on = march(1)
  sheet.terms.maize.ration = 500
  expect next_round(sheet, march(2)).shelters[0].stock.maize == 1_000_000
  expect next_round(sheet, march(1)) fails RoundRefusal.too_much_stock(_, :maize, 1_000_050)
}

test "the largest shelter can be carried from the first date to the last" {
  var sheet = sailed_ridge()
  sheet.counted_on = Date { year: 0, month: 1, day: 1 }
  last_day = Date { year: 9999, month: 12, day: 31 }
  sheet.terms.maize.ration = 5000
  sheet.shelters[0].people = 100_000
  sheet.shelters[0].reachable_on = last_day
  expect next_round(sheet, last_day).shelters[0].stock.maize == 50
}
