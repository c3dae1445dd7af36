// Her notebook, as a table.
import extra/data_table

import ../saved
import ../wording { centimeters, tempo_words }

pub view Findings() {
  live columns = [
    data_table.column("width", "Smallest loop", numeric: true),
    data_table.column("tempo", "Tempo", numeric: true),
    data_table.column("hoops", "Hoops", cell_class: "wrap"),
    data_table.column("outfit", "Wearing", cell_class: "wrap"),
  ]
  live table = data_table.table(
    saved.lines,
    entry => "{entry.line_key}",
    @columns,
    default_sort: "width",
    is_paged: false,
  )

  <section class="findings">
    <h2>"Her notebook"</h2>
    if saved.lines.is_empty() {
      <p class="note">
        "Nothing yet. Press “Smaller each time”, and she’ll note the smallest loop that would keep every hoop up for 30 seconds."
      </p>
    } else {
      <data_table.Table table={@table} label="Smallest loops">
        view cell(entry, field) {
          match field {
            "width" => "{centimeters(entry.width)}{if entry.is_coasted { " (coasted)" } else { "" }}"
            "tempo" => "{tempo_words(entry.tempo)}"
            else => "{@table.cell_text(entry, field)}"
          }
        }
      </data_table.Table>
      <p class="note">
        "Starting may take a wider loop than keeping going. You can start wider, and then narrow it."
      </p>
      if saved.lines.any(entry => entry.is_coasted) {
        <p class="note">"A coasted line is an older record, which she may not be able to hold."</p>
      }
    }
  </section>
}
