// Every order of the board, in a table that can be sorted.
import fields
import extra/data_table
import ../rules/board { square_name }
import ../rules/tally { Tally }
import ../words

data LedgerLine { position: Int, order: Text, look: Text, asked: Int, poured: Int, miss: F64 }

LedgerLine is fields.Fields

fn line_for(position: Int, tally: Tally) -> LedgerLine {
  LedgerLine {
    position,
    order: "{tally.order.request.shown} × {tally.order.request.times}",
    look: words.differences(tally.order).join(", "),
    asked: tally.order.asked(),
    poured: tally.poured,
    miss: tally.percent_off(),
  }
}

pub view Ledger(tallies: [Tally]) {
  live lines = List.filled_by(tallies.size, position => line_for(position, tallies[position]))
  live columns = [
    data_table.column("position", "Square", width: 90),
    data_table.column("order", "Order", sortable: false, width: 140),
    data_table.column("look", "You had", cell_class: "wrap"),
    data_table.column("asked", "Asked", width: 100, numeric: true),
    data_table.column("poured", "Poured", width: 100, numeric: true),
    data_table.column("miss", "Miss", width: 100, numeric: true),
  ]
  live table =
    data_table.table(@lines, line => square_name(line.position), @columns, is_paged: false)

  <data_table.Table table={@table} label="The clerk’s ledger" class="ledger in-pane">
    view cell(line, field) {
      match field {
        "position" => "{square_name(line.position)}"
        "miss" => "{words.signed_percent(line.miss)}"
        else => "{@table.cell_text(line, field)}"
      }
    }
  </data_table.Table>
}
