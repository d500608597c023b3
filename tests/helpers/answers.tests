// Short forms of a report and a breakdown, for tests that don't need the whole table.
import subgroups { Breakdown, Report }

// Gives each group's description and excess.
pub fn listed(report: Report) -> List<Text> {
  report.groups.map(group => "{group.description()}: {group.excess.to_fixed(1)}")
}

// Gives each row's description, size, hits, extra and strength.
pub fn summary(breakdown: Breakdown) -> List<Text> {
  breakdown.rows.map(row => {
    figures = [row.extra, row.strength].map(figure => figure?.to_fixed(1) else "-")
    "{row.description()}: {row.size} {row.hits} {figures.join(" ")}"
  })
}
