// Runs the model of a search on the raw records that are left, once for each cause.
import subgroups { Breakdown, Condition, Group, Row }
import ../helpers/cases { Case }
import ../helpers/queries { Request }
import ./search { fitting, hits_in, model_conditions, model_groups }

// Says which row each case is in. One that fits no description is in the row after the last.
fn rows_of(cases: [Case], descriptions: [List<Condition>]) -> List<Int> {
  fits = descriptions.map(description => Set.of(fitting(cases, description)))
  List.filled_by(cases.size, at => fits.find_where(set => set.has(at)) else descriptions.size)
}

fn positions_in(rows: [Int], row: Int) -> List<Size> {
  List.filled_by(rows.size, at => Size(at)).filter(at => rows[at] == row)
}

// Compares the squares, which are whole numbers once both are multiplied by the records squared.
fn is_strong_enough(group: Group, left: [Case], least: Int) -> Bool {
  hits = left.count(case => case.is_hit)
  excess = group.hits * left.size - group.size * hits
  4 * excess * excess >= least * least * hits * (left.size - hits) * left.size
}

fn model_strength(group: Group, left: [Case]) -> F64 {
  hits = left.count(case => case.is_hit)
  group.excess.abs() / (0.5 * (F64(hits * (left.size - hits)) / F64(left.size)).sqrt())
}

pub fn model_breakdown(cases: [Case], request: Request) -> Breakdown {
  conditions = model_conditions(cases, request.query.band_count)
  var descriptions = copy request.known, has_more = false
  var strengths = List.filled<F64?>(descriptions.size, none)
  for found in 0..=request.max_causes {
    left = positions_in(rows_of(cases, descriptions), descriptions.size).map(at => cases[at])
    [group] = model_groups(left, conditions, request.query, top: 1) else break
    if not is_strong_enough(group, left, request.min_strength) { break }
    if found == request.max_causes {
      has_more = true
    } else {
      descriptions.push(group.conditions)
      strengths.push(model_strength(group, left))
    }
  }

  rows = model_rows(cases, descriptions, strengths)
  Breakdown { size: cases.size, hits: cases.count(case => case.is_hit), rows, has_more }
}

fn model_rows(cases: [Case], descriptions: [List<Condition>], strengths: [F64?]) -> List<Row> {
  row_of = rows_of(cases, descriptions)
  rest = positions_in(row_of, descriptions.size)
  rest_rate = F64(hits_in(cases, rest)) / F64(rest.size)
  List.filled_by(descriptions.size + 1, at => {
    positions = positions_in(row_of, at)
    (size, hits) = (positions.size, hits_in(cases, positions))
    is_last = at == descriptions.size
    Row {
      conditions: if is_last { [] } else { descriptions[at] },
      fits: if is_last { none } else { fitting(cases, descriptions[at]).size },
      size,
      hits,
      positions,
      extra: if is_last or rest.is_empty() { none } else { F64(hits) - F64(size) * rest_rate },
      strength: if is_last { none } else { strengths[at] },
    }
  })
}
