// Every kind of message in the log.
import fields
import icons { Icon }
import extra/data_table

import ../state/finder
import ../state/viewer
import ./kind_label { KindLabel, short_pattern }

pub data KindRow { id: Size, pattern: Text, count: Int, first: Size }
pub KindRow is fields.Fields

const columns = [
  data_table.column("pattern", "Message", cell_class: "wrap"),
  data_table.column("count", "Count", width: 72),
  data_table.column("first", "First", width: 80, cell_class: "wrap"),
  data_table.column("mute", "Mute", width: 52, has_data: false),
]

fn kind_rows() -> List<KindRow> {
  kinds = viewer.log.census.kinds
  List.filled_by(kinds.size, id => {
    KindRow { id, pattern: kinds[id].pattern, count: kinds[id].count, first: kinds[id].first }
  })
}

pub view KindsTable() {
  live rows = kind_rows()
  live table =
    data_table.table(@rows, row => "{row.id}", columns, default_sort: "first", is_paged: false)

  <data_table.Table table={@table} label="Kinds of message" class="kinds-table" cards={false}>
    view cell(row, field) {
      match field {
        "pattern" => {
          <button
            class="plain pick"
            aria-pressed={finder.wanted == :kind(row.id)}
            on.click={finder.toggle_kind(row.id)}
          >
            <KindLabel id={row.id}/>
          </button>
          if viewer.muted.has(row.id) { <span class="badge muted-tag">"Muted"</span> }
        }
        "mute" => <MuteButton id={row.id}/>
        "count" => "{row.count.with_commas()}"
        else => "{viewer.log.moment_of(row.first)}"
      }
    }
  </data_table.Table>
}

view MuteButton(id: Size) {
  is_muted = viewer.muted.has(id)
  verb = if is_muted { "Unmute" } else { "Mute" }

  <button
    class="small icon"
    class.ghost={not is_muted}
    aria-label="{verb} {short_pattern(id)}"
    data-tip={verb}
    on.click={viewer.toggle_mute(id)}
  >
    <Icon name={if is_muted { icons.bell_off } else { icons.bell }}/>
  </button>
}
