// Why counting a description's selection counts the records that fit it.

part of report

spec fn selects(selection: Selection, dataset: Dataset, description: [Condition]) -> Bool {
  selection.total == dataset.hits.total and every record in 0..selection.total {
    selection.picks(record) == dataset.fits(record, description)
  }
}

spec fn selects_one(selection: Selection, dataset: Dataset, condition: Condition) -> Bool {
  selection.total == dataset.hits.total and every record in 0..selection.total {
    selection.picks(record) == dataset.meets(record, condition)
  }
}

spec fn is_counted_truly(group: Group, dataset: Dataset, descriptions: [List<Condition>]) -> Bool {
  group.size == dataset.count_fitting(group.conditions)
    and group.hits == dataset.count_fitting_hits(group.conditions)
    and group.shared.size == descriptions.size
    and every at, other in descriptions {
      group.shared[at] == count_fitting_both(dataset, group.conditions, other)
    }
}

spec fn score_picking(dataset: Dataset, members: Selection, direction: Direction) -> Int {
  records = range_list(0, dataset.hits.total)
  exact_score(
    records.count(record => members.picks(record)),
    records.count(record => members.picks(record) and dataset.hits.picks(record)),
    records.size,
    records.count(record => dataset.hits.picks(record)),
    direction,
  )
}

proof fn counts_agree(dataset: Dataset, members: Selection, description: [Condition]) {
  require selects(members, dataset, description)

  spec records = range_list(0, members.total)
  claim records.count(record => members.picks(record)) == dataset.count_fitting(description)
  claim records.count(record => members.picks(record) and dataset.hits.picks(record))
    == dataset.count_fitting_hits(description)
}

proof fn scores_agree(
  dataset: Dataset,
  members: Selection,
  description: [Condition],
  kept: Int,
  direction: Direction,
) {
  require every record in 0..dataset.hits.total {
    members.picks(record) == fits_keeping(dataset, record, description, kept)
  }

  claim score_picking(dataset, members, direction)
    == score_keeping(dataset, description, kept, direction)
}
