// Compares the same slip on every block, to show which impressions need the most care.
import fields
import extra/data_table
import ./slip { Slip, flawed_area, misprint }
import ./studio

data Risk { block: Int, inks: Text, bare: Int, altered: Int, stray: Int }
Risk is fields.Fields

pub view SlipTable(shift: Slip) {
  live risks = List.filled_by(studio.guides.size, block => risk_of(block, shift))
  live columns = [
    data_table.column("block", "Block"),
    data_table.column("inks", "Inks", sortable: false, cell_class: "wraps"),
    data_table.column("bare", "Bare paper", numeric: true),
    data_table.column("altered", "Wrong color", numeric: true),
    data_table.column("stray", "Stray ink", numeric: true),
  ]
  live table = data_table.table(@risks, risk => "{risk.block}", @columns, default_sort: "-bare")

  <section class="panel">
    <h2>"The same slip on each block, in mm²"</h2>
    <data_table.Table table={@table} label="Flaws by block">
      view cell(risk, field) {
        match field {
          "bare" => "{risk.bare.with_commas()}"
          "altered" => "{risk.altered.with_commas()}"
          "stray" => "{risk.stray.with_commas()}"
          else => "{@table.cell_text(risk, field)}"
        }
      }
    </data_table.Table>
  </section>
}

fn risk_of(block: Size, shift: Slip) -> Risk {
  pieces = misprint(studio.inks, studio.guides[block], shift)
  Risk {
    block: block + 1,
    inks: studio.guides[block].ink_names(studio.inks),
    bare: flawed_area(pieces, :bare),
    altered: flawed_area(pieces, :altered),
    stray: flawed_area(pieces, :stray),
  }
}
