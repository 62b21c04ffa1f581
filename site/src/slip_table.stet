// Compares the same slip on every block, to show which impressions need the most care.
import fields
import extra/data_table
import ./slip { Slip, flawed_area, misprint }
import ./studio

data Risk { block: Int, bare: Int, altered: Int, stray: Int }
Risk is fields.Fields

pub view SlipTable(shift: Slip) {
  live risks = List.filled_by(studio.guides.size, block => risk_of(block, shift))
  live columns = [
    data_table.column("block", "Block"),
    data_table.column("bare", "Bare paper", numeric: true),
    data_table.column("altered", "Wrong color", numeric: true),
    data_table.column("stray", "Stray ink", numeric: true),
  ]
  live table = data_table.table(@risks, risk => "{risk.block}", @columns, default_sort: "-bare")

  <section class="panel">
    <h2>"The same slip on each block, in mm²"</h2>
    <data_table.Table table={@table} label="Flaws by block" cards={false}/>
  </section>
}

fn risk_of(block: Size, shift: Slip) -> Risk {
  pieces = misprint(studio.inks, studio.guides[block], shift)
  Risk {
    block: block + 1,
    bare: flawed_area(pieces, :bare),
    altered: flawed_area(pieces, :altered),
    stray: flawed_area(pieces, :stray),
  }
}
