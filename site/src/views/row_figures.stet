// A row's sums, from its cost to its share of each payment. Both of its dialogs show them.
import ../rules/estimate { Row }
import ./words { money }

pub view RowFigures(row: Row) {
  <dl class="row-figures">
    <div><dt>"Cost new"</dt><dd>{money(row.item.cost())}</dd></div>
    <div><dt>"Worn value"</dt><dd>{money(row.owed.first)}</dd></div>
    <div><dt>"First payment"</dt><dd>{money(row.paid.first)}</dd></div>
    <div><dt>"Claimable"</dt><dd>{money(row.paid.claimable)}</dd></div>
    <div><dt>"Recoverable"</dt><dd>{money(row.paid.recoverable)}</dd></div>
  </dl>
}
