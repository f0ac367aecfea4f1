// A table of every idea and file, for checking that the merge hasn't lost one that matters.
import extra/data_table
import ../rules/coverage { Coverage }
import ../rules/section { is_file }
import ../workshop

pub view Ideas() {
  live rows = coverage.coverage(workshop.current)
  live columns = [
    data_table.column("name", "Idea or file", width: 170),
    data_table.column("left", "{workshop.current.name(:left)} has it in"),
    data_table.column("right", "{workshop.current.name(:right)} has it in"),
    data_table.column("taught_at", "In the lesson", width: 140),
    data_table.column("needed_by", "Needed by"),
  ]
  live table = data_table.table(@rows, row => row.name, @columns, is_paged: false)
  live covered = @rows.count(row => not row.taught_at.is_empty())

  <section class="sheet ideas">
    <header>
      <h2>"The lesson has {@covered} of {@rows.size} ideas and files"</h2>
      <data_table.Search table={@table} label="Search the ideas"/>
    </header>
    <data_table.Table
      table={@table}
      label="Ideas and files"
      empty="Neither version names an idea or a file."
    >
      view cell(row, field) {
        match field {
          "name" => <strong class.file={is_file(row.name)}>{row.name}</strong>
          "taught_at" => <TaughtAt row={row}/>
          else => "{@table.cell_text(row, field)}"
        }
      }
    </data_table.Table>
  </section>
}

view TaughtAt(row: Coverage) {
  match (row.taught_at.is_empty(), row.is_unmet) {
    (false, false) => <span class="badge success">{row.taught_at}</span>
    (false, true) => <span class="badge danger">"{row.taught_at}, too late"</span>
    (true, false) => <span class="badge">"Not covered"</span>
    (true, true) => <span class="badge danger">"Missing"</span>
  }
}
