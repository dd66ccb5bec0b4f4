part of lines

proof fn columns_add_up(
  lines: [Line],
  sheet: Sheet,
  found: Estimate,
  rows: Map<Int, Row>,
  today: Date,
) {
  require found.is_for(sheet.items, sheet.policy, today)
  require if found.has_each_row_once() { found.is_indexed_by(rows) }
  require are_lines_of(lines, sheet, rows)
  claim lines.sum(line => line.first?.units else 0) == found.paid.first
  claim lines.sum(line => line.claimable?.units else 0) == found.paid.claimable
  claim lines.sum(line => line.recoverable?.units else 0) == found.paid.recoverable

  counts_each_row_once(found, sheet.items, sheet.policy, today)
  prove every at, item in sheet.items {
    (lines[at].first?.units else 0) == share_of(item, :first, rows)
      and (lines[at].claimable?.units else 0)
        == share_of(item, :claimable, rows) - share_of(item, :first, rows)
      and (lines[at].recoverable?.units else 0)
        == share_of(item, :recoverable, rows) - share_of(item, :claimable, rows)
  } by {
    finds_every_row(found, rows, item, sheet.items, sheet.policy, today)
  }

  shares_add_up(found, rows, :first, sheet.items, sheet.policy, today)
  shares_add_up(found, rows, :claimable, sheet.items, sheet.policy, today)
  shares_add_up(found, rows, :recoverable, sheet.items, sheet.policy, today)
}
