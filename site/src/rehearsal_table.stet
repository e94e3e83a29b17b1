// All of a piece's rehearsals, in the server's order until the reader sorts them.
import time { Date }
import extra/data_table { DataTable, FilterOption }
import ../../src/rehearsals { Status }
import ./parts { StatusBadge }
import ./wording

pub view RehearsalTable(piece_id: Str, today: Date) {
  live rows = Server.rehearsals.of_piece(piece_id)
  live statuses = Status.all.map(status => FilterOption { value: status.name, label: status.label })
  live columns = [
    data_table.column("starts", "When", searchable: false),
    data_table.column("section", "Section", filter: true),
    data_table.column("place", "Place"),
    data_table.column("called", "Called"),
    data_table.column("status", "Status", options: @statuses),
  ]
  live table = data_table.table(@rows, row => row.id, @columns)

  <DataTable
    table={@table}
    label="This piece's rehearsals"
    empty="Nothing has been booked yet."
    class="rehearsals"
  >
    view cell(row, field) {
      match field {
        "starts" => <a class="row-link" href="/rehearsals/{row.id}">
          {wording.day_and_hours(row.slot, today)}
        </a>
        "status" => <StatusBadge status={row.status}/>
        else => "{@table.cell_text(row, field)}"
      }
    }
  </DataTable>
}
