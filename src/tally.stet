// Adds up appearances, as a whole and by category. A leaderboard's categories are its batters.
import json { Json }
import sql { Row }
import ./expectation { Runs }

// One appearance, or several that are alike. The value is each one's, or none if the table can't
// say what they were worth.
pub data Batch<K> { category: K, value: Runs?, size: Int = 1 }

// `unvalued` counts those of the appearances that have no value, and so add no runs.
pub data Tally is Json, Row {
  appearances: Int = 0,
  unvalued: Int = 0,
  runs_above_expectation: Runs = 0,
}

pub data Split<K: Key> { total: Tally, categories: Map<K, Tally> }

fn Tally.add<K: Copy>(edit self, batch: Batch<K>) {
  claim @appearances == old @appearances + batch.size
  claim @unvalued == old @unvalued + unvalued_in(batch)
  claim @runs_above_expectation.units == (old @runs_above_expectation).units + units_in(batch)

  @appearances += batch.size
  match batch.value {
    some(runs) => @runs_above_expectation += runs * batch.size
    none => @unvalued += batch.size
  }
}

pub fn Split.of<K: Key + Copy>(batches: [Batch<K>]) -> Split<K> {
  claim result.total.appearances == batches.sum(batch => batch.size)
  claim result.total.unvalued == batches.sum(batch => unvalued_in(batch))
  claim result.total.runs_above_expectation.units == batches.sum(batch => units_in(batch))

  // The categories add up to the total.
  claim result.categories.values().sum(tally => tally.appearances) == result.total.appearances
  claim result.categories.values().sum(tally => tally.unvalued) == result.total.unvalued
  claim result.categories.values().sum(tally => tally.runs_above_expectation.units)
    == result.total.runs_above_expectation.units

  // Each category has its own appearances and their runs, and no others.
  claim every category: K { has_its_own(result.categories, category, batches) }

  var total = Tally {}, categories = Map<K, Tally>()
  for at, batch in batches {
    invariant total.appearances == batches[..at].sum(one => one.size)
    invariant total.unvalued == batches[..at].sum(one => unvalued_in(one))
    invariant total.runs_above_expectation.units == batches[..at].sum(one => units_in(one))
    invariant every category: K { has_its_own(categories, category, batches[..at]) }

    total.add(batch)
    categories.get_or_insert(batch.category, Tally {}).add(batch)
  }

  Split { total, categories }
}

spec fn unvalued_in<K: Copy>(batch: Batch<K>) -> Int {
  if batch.value is none { batch.size } else { 0 }
}

spec fn units_in<K: Copy>(batch: Batch<K>) -> Int {
  if batch.value is some(runs) { runs.units * batch.size } else { 0 }
}

spec fn has_its_own<K: Key + Copy>(
  categories: Map<K, Tally>,
  category: K,
  batches: [Batch<K>],
) -> Bool {
  categories.has(category) == batches.any(batch => batch.category == category)
    and counts_just(categories.get(category) else Tally {}, category, batches)
}

pub spec fn counts_just<K: Key + Copy>(counted: Tally, category: K, batches: [Batch<K>]) -> Bool {
  counted.appearances
      == batches.sum(batch => if batch.category == category { batch.size } else { 0 })
    and counted.unvalued
      == batches.sum(batch => if batch.category == category { unvalued_in(batch) } else { 0 })
    and counted.runs_above_expectation.units
      == batches.sum(batch => if batch.category == category { units_in(batch) } else { 0 })
}
