// Every reason to leave the sheet as it is, and its words. A step that can be refused has a case
// here, and passes it to `desk.refuse`. A dialog shows the `reason` before the step is tried.
import locale
import ./cargo { EditRefusal }
import ./departure { UnmarkRefusal }
import ./merge { MergeRefusal }
import ./plan { PlanRefusal }
import ./round { RoundRefusal }
import ./sheet { Sheet, Shelter }
import ./supplies { Kg, Supply }
import ./words { boat_for, kg, packs, packs_of, people }

pub type Refusal =
  // This has the sheet that was refused, since the reason gives positions in that one.
  | of_plan(PlanRefusal, Sheet)
  | of_edit(EditRefusal)
  | of_unmark(UnmarkRefusal)
  | of_round(RoundRefusal)
  | of_merge(MergeRefusal)
  | undated_count
  | undated_round
  // Another tab has changed what she was looking at.
  | stale_shelter(Shelter)
  | stale_sheet

// `sheet` is the one that stays.
pub fn reason(refusal: Refusal, sheet: Sheet) -> Text {
  match refusal {
    :of_plan(found, refused) => against_plan(found, refused)
    :of_edit(found) => against_edit(found, sheet)
    :of_unmark(found) =>
      "The warehouse would have {packs_of(found.packs, found.supply)}, over the limit of 100,000."
    :of_round(found) => against_round(found, sheet)
    :of_merge(found) => against_merge(found, sheet)
    :undated_count => "“Stock counted on” needs a real date, with a four-digit year."
    :undated_round => "The round needs a real date, with a four-digit year."
    :stale_shelter(shelter) => changed_elsewhere(shelter)
    :stale_sheet => "The sheet was changed in another tab, so look again."
  }
}

fn against_plan(found: PlanRefusal, sheet: Sheet) -> Text {
  match found {
    :over_stock(supply, typed) => "Typed {supply.name} would come to {packs(typed, supply)}, with only {sheet.terms.at(supply).warehouse} in the warehouse."
    :over_weight(at, load) if sheet.has_left(sheet.boats[at].id) => "{sheet.boat_labels()[at].text} has left with {kg(load)} aboard, so its limit can't be {kg(sheet.boats[at].limit)}."
    :over_weight(at, load) => "Typed packs would put {kg(load)} on {sheet.boat_labels()[at].text}, over a limit of {kg(sheet.boats[at].limit)}."
    :undeliverable(at) =>
      "Typed packs for {sheet.shelters[at].name} need a boat and a delivery day."
    :boat_has_left(at) =>
      "Typed packs for {sheet.shelters[at].name} can't go on a boat that has left."
    :repeated_id => "Two shelters, or two boats, couldn't be told apart."
  }
}

fn against_edit(found: EditRefusal, sheet: Sheet) -> Text {
  match found {
    :allocations(stop) => "{on_its_way(stop, sheet)}, so they can't be typed or freed."
    :blank_day(stop) => "{on_its_way(stop, sheet)}, so it needs a delivery day."
    :other_boat(stop) => "{on_its_way(stop, sheet)}, so its boat can't be changed."
    :removed_stop(stop) => "{on_its_way(stop, sheet)}, so it can't be removed."
    :removed_boat(stop) =>
      "{boat_for(stop, sheet)} has left with packs aboard, so it can't be removed."
    :pack_size(supply) =>
      "{supply.label} is aboard a boat that has left, so its {supply.packs} can't change size."
  }
}

fn against_round(found: RoundRefusal, sheet: Sheet) -> Text {
  match found {
    :before_count =>
      "The round can't be before the count, which was on {locale.date(sheet.counted_on, :long)}."
    :too_much_stock(shelter, supply, stock) => too_much_stock(shelter, supply, stock)
  }
}

fn against_merge(found: MergeRefusal, sheet: Sheet) -> Text {
  match found {
    :changed(shelter) => changed_elsewhere(shelter)
    :aboard(stop) => "{on_its_way(stop, sheet)}, so it can't be merged into another until a round has delivered them."
    :uncounted(shelter) => "The population of {shelter.name} is unknown, so the people can't be added up. Type a figure for it first."
    :too_many_people(shelter, count) =>
      "{shelter.name} would have {people(count)}, over the limit of 100,000."
    :too_much_stock(shelter, supply, stock) => too_much_stock(shelter, supply, stock)
  }
}

fn on_its_way(stop: Shelter, sheet: Sheet) -> Text {
  "The packs for {stop.name} have left on {boat_for(stop, sheet)}"
}

fn too_much_stock(shelter: Shelter, supply: Supply, stock: Kg) -> Text {
  "{shelter.name} would have {kg(stock)} of {supply.name}, over the limit of 1,000,000 kg."
}

fn changed_elsewhere(shelter: Shelter) -> Text {
  "{shelter.name} has been changed or removed in another tab."
}
