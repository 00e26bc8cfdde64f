// A table of words under its title, in pages if it's long.
import fields
import extra/data_table
import ./ink { InkedText }

// Its Vietnamese columns are "word" and, if it has one, "written", which is her slip. With `cards`,
// each row becomes a card on a phone.
pub view WordTable<Row: fields.Fields + Owned + Copy>(
  title: Str,
  table: data_table.table<Row>,
  cards: Bool,
) {
  <section class="stack">
    <header class="heading"><h2>{title}</h2></header>
    <div class="card paper stack" class.keeps-columns={not cards}>
      <data_table.Table table={table} label={title} cards={cards}>
        view cell(row, field) {
          text = table.cell_text(row, field)
          match field {
            "word" => <span class="spelled" lang="vi"><InkedText text={text}/></span>
            "written" => <span class="spelled muted" lang="vi">{text}</span>
            else => "{text}"
          }
        }
      </data_table.Table>
      if table.page_count > 1 { <data_table.Footer table={table}/> }
    </div>
  </section>
}
