// The pieces to cut, color by color.
import fields
import extra/data_table { Query }
import ../papers/blanks { Blank }
import ../papers/papers { Batch, Papers, halves_of }
import ../window/glass { Glass }

data Entry { number: Int, area: Text, blank: Text }

Entry is fields.Fields

pub view CuttingList(papers: Papers, picked: Int?, on.pick: Int) {
  for batch in papers.batches key batch.glass {
    <BatchList batch={batch} picked={picked} on.pick={on.pick(value)}/>
  }
}

view BatchList(batch: Batch, picked: Int?, on.pick: Int) {
  live columns = [
    data_table.column("number", "Piece", sortable: false),
    data_table.column("area", "Area, mm²", sortable: false, numeric: true),
    data_table.column("blank", "Blank, across by down", sortable: false, numeric: true),
  ]

  live entries = batch.templates.map(template => {
    Blank { across, down, .. } = Blank.of(template)
    Entry {
      number: template.number,
      area: area_text(template.shape.halves),
      blank: "{across} by {down} mm",
    }
  })

  // A table that isn't in pages only draws the rows in view, and all of these have to print.
  live one_page = Query { page_size: batch.templates.size }
  live table = data_table.table(@entries, entry => "{entry.number}", @columns, @one_page)

  <div class="batch">
    <ColorHeading glass={batch.glass}>
      "{batch.templates.size.with_noun("piece", "pieces")}, {area_text(halves_of(batch.templates))} mm²"
    </ColorHeading>
    <data_table.Table table={@table} label="{batch.glass.label} pieces" cards={false}>
      view cell(entry, field) {
        if field == "number" {
          <button
            id={if picked == entry.number { "picked-row" }}
            class="link row-link"
            aria-label="Piece {entry.number}"
            aria-pressed={picked == entry.number}
            on.click={on.pick(entry.number)}
          >
            "{entry.number}"
          </button>
        } else {
          "{@table.cell_text(entry, field)}"
        }
      }
    </data_table.Table>
  </div>
}

pub view ColorHeading(glass: Glass, children: view()) {
  <h4>
    <svg viewBox="0 0 1 1" aria-hidden="true">
      <rect width="1" height="1" fill="hsl({glass.hue} {glass.saturation}% {glass.lightness}%)"/>
    </svg>
    "{glass.label} " <small>children()</small>
  </h4>
}

pub fn area_text(halves: Int) -> Text {
  "{(halves / 2).with_commas()}{if halves % 2 == 1 { ".5" } else { "" }}"
}

expect area_text(24_259) == "12,129.5" and area_text(3474) == "1,737"
