import ./fixtures { march, small_sheet }
import ./sheet { Sheet }

fn clinic_maize(sheet: Sheet) -> Outlook { forecasts(Plan(sheet))[2].outlooks.maize }

test "the clinic has a day of maize, goes two without, and then gets three" {
  expect clinic_maize(small_sheet()) == Outlook {
    packs: 3,
    is_typed: false,
    before: day,
    after: 6 * day,
    gap: 2 * day,
    shortfall: Shortfall { packs: 4, cause: :warehouse },
  }
}

test "shortfalls add up over the shelters" {
  all = forecasts(Plan(small_sheet()))
  expect Supply.all.map(supply => packs_short(all, supply)) == [15, 4, 0, 0]
}

test "a surplus typed for one shelter doesn't hide another's shortfall" {
  var sheet = small_sheet()
  sheet.shelters[0].typed.maize = 12
  expect packs_short(forecasts(Plan(sheet)), :maize) == 19
}

test "a shortfall has its cause" {
  cause = each(Cause.all)
  var sheet = small_sheet()
  packs = match cause {
    :no_day => {
      sheet.shelters[2].reachable_on = none
      9
    }
    :too_late => {
      sheet.shelters[2].reachable_on = march(11)
      9
    }
    :no_boat => {
      sheet.shelters[2].boat_id = none
      7
    }
    :typed => {
      sheet.shelters[2].typed.maize = 1
      6
    }
    :warehouse => {
      sheet.boats[1].limit = 235
      4
    }
    :boat => {
      sheet.terms.maize.warehouse = 99
      2
    }
    :warehouse_and_boat => {
      sheet.boats[1].limit = 234
      4
    }
  }

  expect clinic_maize(sheet).shortfall == Shortfall { packs, cause }
}

expect [3 * day - 1, 3 * day, 10 * day - 1, 10 * day].map(end => urgency(end, 10))
  == [:critical, :short, :short, :covered]

test "packs that arrive after the target don't make a shelter look covered" {
  var sheet = small_sheet()
  sheet.shelters[2].reachable_on = march(11)
  sheet.shelters[2].typed.maize = 2
  expect (clinic_maize(sheet).after, clinic_maize(sheet).packs_short()) == (day, 9)
}
