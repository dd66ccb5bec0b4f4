// What each cell of the grid shows while it isn't being edited.
import icons { Icon }
import ../rules/lines { Line }
import ./row_actions { copy_rows }
import ./row_dialogs { open_details, open_receipts }
import ./words { money, name_of, tenths }

pub fn payment(line: Line, field: Str) -> Int? {
  match field {
    "first" => line.first?.units
    "claimable" => line.claimable?.units
    "recoverable" => line.recoverable?.units
    else => none
  }
}

pub view Cell(line: Line, field: Str) {
  match field {
    "name" => if line.name.is_blank() { <Missing what="name"/> } else { {line.name} }
    "category" => if line.has_category() { {line.category} } else { <Missing what="category"/> }
    "actions" => <RowButtons line={line}/>
    "quantity" => "{line.quantity else 1}"
    "age" => if line.age is some(age) { "{tenths(age.units)} yr" } else { <Missing what="age"/> }
    "price" => if line.price is some(price) {
      {money(price.dollars.units)}
    } else {
      <Missing what="price"/>
    }
    "wear" => if line.wear is some(wear) { <span class="muted">"{tenths(wear.units)}%"</span> }
    else => if payment(line, field) is some(cents) {
      <span class.muted={cents == 0}>{money(cents)}</span>
    } else {
      <span class="muted">"–"</span>
    }
  }
}

// On a phone, the first cell has the whole row.
pub view CardCell(line: Line, field: Str) {
  if field != "name" { return }
  <div class="row-card">
    <div class="row">
      <strong><Cell line={line} field="name"/></strong>
      <RowButtons line={line} tab_index={0}/>
    </div>
    <small class="muted">
      "{line.quantity else 1} × " <Cell line={line} field="price"/>
      " · " <Cell line={line} field="age"/>
      " · " <Cell line={line} field="category"/>
    </small>
    if line.first is some(first) {
      later = (line.claimable else 0) + (line.recoverable else 0)
      <small>"{money(first.units)} first, {money(later.units)} later"</small>
    }
  </div>
}

// The grid is one stop for the Tab key, so there its own keys do what these buttons do.
view RowButtons(line: Line, tab_index: Int = -1) {
  // A press that reached the grid would scroll the cell into view, and the click would miss.
  <span class="row-buttons" on.mousedown={event.stop_propagation()}>
    <button
      class="small receipts"
      tabindex={tab_index}
      aria-label="Receipts for {name_of(line.name)}"
      on.click={open_receipts(line.id)}
    >
      if line.replaced == 0 {
        <Icon name={icons.plus}/> "Receipt"
      } else {
        <Icon name={icons.receipt}/> "{line.replaced} of {line.quantity else 1}"
      }
    </button>
    <button
      class="ghost icon small"
      tabindex={tab_index}
      aria-label="Copy {name_of(line.name)}"
      data-tip="Copy this row"
      on.click={copy_rows([line.id])}
    >
      <Icon name={icons.copy_plus}/>
    </button>
    <button
      class="ghost icon small"
      tabindex={tab_index}
      aria-label="Details of {name_of(line.name)}"
      data-tip="Details"
      on.click={open_details(line.id)}
    >
      <Icon name={icons.pencil}/>
    </button>
  </span>
}

view Missing(what: Str) {
  <span class="missing">"Add {what}"</span>
}
