// Adds up a player's appearances, as a whole and by category.
import json { Json }
import sql { Row }
import ./expectation { Runs }

// The value is none if the table can't say what the appearance was worth.
pub data Appearance { category: Text, value: Runs? }

// `unvalued` counts those of the appearances that have no value, and so add no runs.
pub data Tally is Json, Row {
  appearances: Int = 0,
  unvalued: Int = 0,
  runs_above_expectation: Runs = 0,
}

pub data Split { total: Tally, categories: Map<Text, Tally> }

// Adds one appearance, or several that have the same value.
pub fn Tally.add(edit self, value: Runs?, times: Int = 1) {
  @appearances += times
  if value is some(runs) { @runs_above_expectation += runs * times } else { @unvalued += times }
}

spec fn units_of(appearance: Appearance) -> Int {
  if appearance.value is some(runs) { runs.units } else { 0 }
}

pub fn Split.of(appearances: [Appearance]) -> Split {
  claim result.total.appearances == appearances.size
  claim result.total.unvalued == appearances.count(one => one.value is none)
  claim result.total.runs_above_expectation.units == appearances.sum(one => units_of(one))

  // The categories add up to the total.
  claim result.categories.values().sum(tally => tally.appearances) == result.total.appearances
  claim result.categories.values().sum(tally => tally.unvalued) == result.total.unvalued
  claim result.categories.values().sum(tally => tally.runs_above_expectation.units)
    == result.total.runs_above_expectation.units

  // Each category has its own appearances and their runs, and no others.
  claim every category: Text { has_its_own(result.categories, category, appearances) }

  var total = Tally {}, categories = Map<Text, Tally>()
  for at, appearance in appearances {
    invariant every category: Text { has_its_own(categories, category, appearances[..at]) }

    total.add(appearance.value)
    categories.get_or_insert(appearance.category, Tally {}).add(appearance.value)
  }

  Split { total, categories }
}

spec fn has_its_own(
  categories: Map<Text, Tally>,
  category: Text,
  appearances: [Appearance],
) -> Bool {
  counted = categories.get(category) else Tally {}
  categories.has(category) == appearances.any(one => one.category == category)
    and counted.appearances == appearances.count(one => one.category == category)
    and counted.unvalued == appearances.count(one => one.category == category and one.value is none)
    and counted.runs_above_expectation.units
      == appearances.sum(one => if one.category == category { units_of(one) } else { 0 })
}
