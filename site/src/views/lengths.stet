// The table of each color's lengths, both for the screen and for paper.
import extra/data_table
import ../rules/floss { Floss }
import ../rules/usage { longest_first }
import ../state/back
import ../wording { in_centimeters }

// `color` draws the first cell of a row. With `can_reverse`, the heading Needed shows the order
// that the rows come in, and pressing it turns them round.
pub view LengthsTable(color: view(Floss), can_reverse: Bool = false, ...div) {
  live rows = longest_first(back.plan)
  live columns = [
    data_table.column("floss", "Color", sortable: false),
    data_table.column("cuts", "Cuts", sortable: false),
    data_table.column("front_mm", "Front", sortable: false),
    data_table.column("back_mm", "Back", sortable: false),
    data_table.column("needed_mm", "Needed", sortable: can_reverse),
  ]
  live order = if can_reverse { "-needed_mm" } else { "" }
  live table = data_table.table(@rows, row => row.floss.name, @columns, default_sort: @order)

  if @rows.is_empty() { return }
  <data_table.Table table={@table} label="Thread needed, in centimeters" cards={false} ...>
    view cell(usage, field) {
      match field {
        "floss" => color(usage.floss)
        "cuts" => "{usage.cuts}"
        "front_mm" => "{in_centimeters(usage.front_mm)}"
        "back_mm" => "{in_centimeters(usage.back_mm)}"
        else => <strong>{in_centimeters(usage.needed_mm)}</strong>
      }
    }
  </data_table.Table>
}
