// The list of stories. There are 18 at most, which fit on the table's first page.
import extra/data_table { column }
import ./account { Summary }
import ./cards { Swatch }
import ./reader

pub view Contents(summaries: List<Summary>) {
  live columns = [
    column("animal", "Animal", sortable: false),
    column("shore", "Shore", sortable: false),
    column("day", "Stranded", sortable: false),
    column("informed", "Youngsters that know", sortable: false),
    column("finders_take", "Finder's take", sortable: false),
  ]
  live table = data_table.table(summaries, summary => "{summary.id}", @columns)

  <data_table.Table table={@table} label="Stories" class="contents" cards={false}>
    view cell(summary, field) {
      match field {
        "animal" => <button class="plain row-link" on.click={reader.read_story(summary.id)}>
          <Swatch tint={summary.tint}/>
          {summary.animal}
        </button>
        "day" => "Day {summary.day}"
        "finders_take" if summary.finders_take is none => <span class="muted">"No finder"</span>
        else => "{@table.cell_text(summary, field)}"
      }
    }
  </data_table.Table>
}
