// Why counting the hits and the misses separately counts the dataset's records.

part of cover

// A cover numbers its hits, and its misses, by their positions in these lists.
pub spec fn records_with(dataset: Dataset, is_hit: Bool) -> [Int] {
  range_list(0, dataset.hits.total).filter(record => dataset.hits.picks(record) == is_hit)
}

pub spec fn stands_for(cover: Cover, dataset: Dataset, condition: Condition) -> Bool {
  opaque
  picks_out(cover.hits, records_with(dataset, true), dataset, condition)
    and picks_out(cover.misses, records_with(dataset, false), dataset, condition)
}

pub spec fn picks_out(
  members: Members,
  records: [Int],
  dataset: Dataset,
  condition: Condition,
) -> Bool {
  members.is_out_of(records.size)
    and every at, record in records { members.has(at) == dataset.meets(record, condition) }
}

pub spec fn is_worth_trying(condition: Condition, dataset: Dataset, min_size: Int) -> Bool {
  opaque
  dataset.offers(condition) and dataset.count_fitting([condition]) >= min_size
}

spec fn lists_code(records: [Int], codes: [u32?], code: Int) -> Bool {
  is_ascending(records)
    and (every record in records { 0 <= record < codes.size })
    and every record, own in codes { records.has(record) == (own is some(at) and at == code) }
}

spec fn lists_category(records: [Int], column: Column, name: Text) -> Bool {
  is_ascending(records)
    and (every record in records { 0 <= record < column.size() })
    and every record in 0..column.size() {
      records.has(record) == accepts(:equals(name), column.value(record))
    }
}

pub proof fn count_by_position(records: [Int], is_counted: fn(Int) -> Bool) {
  decreases records.size
  claim range_list(0, records.size).count(at => is_counted(records[at]))
    == records.count(is_counted)
}

proof fn count_one_side(dataset: Dataset, is_hit: Bool, end: Int, description: [Condition]) {
  require end >= 0
  claim range_list(0, end)
      .filter(record => dataset.hits.picks(record) == is_hit)
      .count(record => dataset.fits(record, description))
    == range_list(0, end)
      .count(record => dataset.fits(record, description) and dataset.hits.picks(record) == is_hit)
}

pub spec fn count_on_side(dataset: Dataset, is_hit: Bool, description: [Condition]) -> Int {
  records = records_with(dataset, is_hit)
  range_list(0, records.size).count(at => dataset.fits(records[at], description))
}

pub proof fn sides_add_up(dataset: Dataset, description: [Condition]) {
  claim count_on_side(dataset, true, description) == dataset.count_fitting_hits(description)
  claim count_on_side(dataset, true, description) + count_on_side(dataset, false, description)
    == dataset.count_fitting(description)

  count_by_position(records_with(dataset, true), record => dataset.fits(record, description))
  count_by_position(records_with(dataset, false), record => dataset.fits(record, description))
  count_one_side(dataset, true, dataset.hits.total, description)
  count_one_side(dataset, false, dataset.hits.total, description)
}

proof fn cover_counts_its_records(cover: Cover, dataset: Dataset, condition: Condition) {
  require stands_for(cover, dataset, condition)
  claim range_list(0, records_with(dataset, true).size).count(at => cover.hits.has(at))
      + range_list(0, records_with(dataset, false).size).count(at => cover.misses.has(at))
    == dataset.count_fitting([condition])

  sides_add_up(dataset, [condition])
  prove range_list(0, records_with(dataset, true).size).count(at => cover.hits.has(at))
    == count_on_side(dataset, true, [condition])
}
