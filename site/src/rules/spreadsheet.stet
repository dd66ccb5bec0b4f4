// The sheet as a CSV file. A blank stays blank, so that it can't be taken for a zero.
import csv
import ./lines { Line }
import ./policy { Usd }

const headings: List<Text> = [
  "Room", "Item", "Category", "Quantity", "Age in years", "Price each", "Cost new", "Wear %",
  "First payment", "Claimable", "Recoverable", "Replaced",
]

// Excel needs this to read the file as UTF-8.
const byte_order_mark = "\u{feff}"

pub fn to_csv(lines: [Line]) -> Text {
  var writer = csv.Writer.for_people(',')
  writer.write_row(headings)
  for line in lines { writer.write_row(cells_of(line)) }

  "{byte_order_mark}{writer.take_text()}"
}

fn cells_of(line: Line) -> List<Text> {
  [
    line.room,
    line.name,
    line.category,
    "{line.quantity else 1}",
    line.age.map(age => "{age}") else "",
    dollars(line.price?.dollars),
    dollars(line.cost),
    line.wear.map(wear => "{wear}") else "",
    dollars(line.first),
    dollars(line.claimable),
    dollars(line.recoverable),
    "{line.replaced}",
  ]
}

fn dollars(amount: Usd?) -> Text { "{amount else return ""}" }
