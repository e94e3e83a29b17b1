// The minutes that each dancer has practiced and booked in each of a piece's sections.
import fields
import extra/data_table
import ../../src/progress { SectionProgress }
import ./wording

pub data DancerRow { id: Text, name: Text, lacking: Int = 0, booked: Int = 0, short: Int = 0 }

pub DancerRow is fields.Fields

pub view PracticeTable(sections: List<SectionProgress>) {
  live columns = [
    data_table.column("name", "Dancer"),
    data_table.column("lacking", "Still lacks"),
    data_table.column("booked", "Booked"),
    data_table.column("short", "Short"),
  ] + sections.map(it => data_table.column(it.id, it.title, has_data: false))
  live table =
    data_table.table(rows_for(sections), row => row.id, @columns, default_sort: "-lacking")

  <data_table.Table table={@table} label="Minutes practiced" empty="Nobody is cast yet.">
    view cell(row, field) {
      match field {
        "name" => "{row.name}"
        "lacking" => "{wording.minutes(row.lacking)}"
        "booked" => "{wording.minutes(row.booked)}"
        "short" => "{wording.minutes(row.short)}"
        else => if sections.first_where(it => it.id == field) is some(section) {
          <Practiced section={section} dancer={row}/>
        }
      }
    }
  </data_table.Table>
  if @table.records.size > 10 { <data_table.Footer table={@table}/> }
}

fn rows_for(sections: [SectionProgress]) -> List<DancerRow> {
  var rows = Map<Text, DancerRow>()
  for dancer in sections.flat_map(section => section.dancers) {
    (id, name) = (dancer.member.id, dancer.member.name)
    edit row = rows.get_or_insert(id, DancerRow { id, name })
    row.lacking += dancer.lacking
    row.booked += dancer.booked
    row.short += dancer.short
  }

  rows.values()
}

view Practiced(section: SectionProgress, dancer: DancerRow) {
  if section.dancers.first_where(it => it.member.id == dancer.id) is some(own) {
    <span class="practiced" class.success={own.lacking == 0}>
      "{own.practiced} / {section.minutes_needed}"
      <progress
        aria-label="{dancer.name} in {section.title}"
        max={section.minutes_needed}
        value={section.minutes_needed - own.lacking}
      ></progress>
    </span>
    if own.booked > 0 { <small class="booked muted">"{own.booked} booked"</small> }
  } else {
    <span class="muted">"–"</span>
  }
}

// The share of the needed minutes that have been practiced. Extra minutes don't add to it.
pub view Readiness(sections: [SectionProgress], whose: Str) {
  live needed = sections.sum(section => section.minutes_needed * section.dancers.size)
  live done = @needed - sections.sum(section => section.dancers.sum(it => it.lacking))

  if @needed > 0 {
    <div class="field readiness">
      <progress aria-label="Practice so far" max={@needed} value={@done}></progress>
      <small class="muted">"{@done * 100 / @needed}% of {whose} practice done"</small>
    </div>
  }
}
