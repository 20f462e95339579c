import ./fixtures { march, ridge_sheet, small_sheet }
import ./sheet { Sheet }

fn clinic_maize(sheet: Sheet) -> Outlook { forecasts(Plan(sheet))[2].outlooks.maize }

test "the clinic has a day of maize, goes two without, and then gets three" {
  expect clinic_maize(small_sheet()) == Outlook {
    packs: 3,
    is_typed: false,
    before: day,
    after: 6 * day,
    gap: 2 * day,
    missing: 2,
    shortfall: Shortfall { packs: 4, cause: :warehouse },
  }
}

test "shortfalls add up over the shelters" {
  all = forecasts(Plan(small_sheet()))
  expect Supply.all.map(supply => packs_short(all, supply)) == [15, 4, 0, 0]
}

test "a surplus typed for one shelter doesn't hide another's shortfall" {
  var sheet = small_sheet()
  sheet.shelters[0].typed.maize = 12
  expect packs_short(forecasts(Plan(sheet)), :maize) == 19
}

test "a shortfall has its cause" {
  cause = each(Cause.all)
  var sheet = small_sheet()
  packs = match cause {
    :no_day => {
      sheet.shelters[2].reachable_on = none
      9
    }
    :too_late => {
      sheet.shelters[2].reachable_on = march(11)
      9
    }
    :no_boat => {
      sheet.shelters[2].boat_id = none
      7
    }
    :has_left => {
      sheet.shelters[2].aboard.maize = 2
      sheet.shelters[2].typed.maize = 2
      5
    }
    :typed => {
      sheet.shelters[2].typed.maize = 1
      6
    }
    :warehouse => {
      sheet.boats[1].limit = 235
      4
    }
    :boat => {
      sheet.terms.maize.warehouse = 99
      2
    }
    :warehouse_and_boat => {
      sheet.boats[1].limit = 234
      4
    }
  }

  expect clinic_maize(sheet).shortfall == Shortfall { packs, cause }
}

expect [3 * day - 1, 3 * day, 10 * day - 1, 10 * day].map(end => urgency(end, 10))
  == [:critical, :short, :short, :covered]

test "packs that arrive after the target don't make a shelter look covered" {
  var sheet = small_sheet()
  sheet.shelters[2].reachable_on = march(11)
  sheet.shelters[2].typed.maize = 2
  expect (clinic_maize(sheet).after, clinic_maize(sheet).packs_short()) == (day, 9)
}

// The days without, the packs missing and the packs short.
fn ridge_maize(change: fn(edit Shelter)) -> (Int, Int, Int) {
  var sheet = ridge_sheet()
  change(edit sheet.shelters[0])
  seen = forecasts(Plan(sheet))[0].outlooks.maize
  (seen.gap, seen.missing, seen.packs_short())
}

test "days before a delivery in time are packs missing, with or without a boat" {
  expect ridge_maize(_ => {}) == (8 * day, 7, 0)
  expect ridge_maize(ridge => ridge.boat_id = none) == (8 * day, 7, 1)
  expect ridge_maize(ridge => ridge.stock.maize = 360) == (0, 0, 0)
  expect ridge_maize(ridge => ridge.stock.maize = 359) == (day / 40, 1, 0)
}

test "with no day, or too late a day, they're packs short instead" {
  expect ridge_maize(ridge => ridge.reachable_on = march(11)) == (9 * day, 0, 8)
  expect ridge_maize(ridge => ridge.reachable_on = none) == (0, 0, 8)
}

test "whoever's stock ends first is listed first, and a tie keeps the sheet's order" {
  var sheet = ridge_sheet()
  ridge = copy sheet.shelters[0]
  sheet.shelters = [9, 4, 7].map(id => Shelter { ..ridge, id })
  sheet.shelters[1].reachable_on = march(3)
  sheet.shelters[2].stock.soap = 1
  expect before_the_boat(forecasts(Plan(sheet))).map(forecast => forecast.shelter.id) == [7, 9, 4]
}
