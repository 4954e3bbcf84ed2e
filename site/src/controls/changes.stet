// Every change that the visitor has made, with what it costs and a way to take it back.
import fields
import extra/data_table
import widgets/dialog
import ../rules/calendar
import ../rules/captions
import ../rules/history { Change }
import ../visit

// `index` is the change's place in history.
pub data Row { id: Text, index: Int, at: Int, what: Text }
pub Row is fields.Fields

// A row has to go with its change, or a second press of its button would take back another. Twins
// are alike in every way, so their ids say how many there are, and all their rows go with any one.
fn rows() -> List<Row> {
  changes = visit.history.changes
  var twins = Map<Change, Int>(), seen = Map<Change, Int>(), found = List<Row>()
  for change in changes { twins.get_or_insert(change, 0) += 1 }

  for index, change in changes {
    seen.get_or_insert(change, 0) += 1
    what = captions.title_of(change.act)
    id = "{what} at {change.at}, {seen[change]} of {twins[change]}"
    found.push(Row { id, index, at: change.at, what })
  }

  found
}

pub view Changes() {
  live columns = [
    data_table.column("at", "When", width: 130),
    data_table.column("what", "What"),
    data_table.column("effect", "Because of it", sortable: false, has_data: false),
    data_table.actions_column("Take back", width: 120),
  ]
  live all_rows = rows()
  live table = data_table.table(@all_rows, row => row.id, @columns, default_sort: "at")

  <section class="changes" tabindex="-1">
    <header>
      <h2>"Your hand in it"</h2>
      if not @all_rows.is_empty() {
        <button class="small" on.click={await start_afresh()}>"Take it all back"</button>
      }
    </header>
    if @all_rows.is_empty() {
      <p>
        "You haven't changed anything. Go back and forth as you like, and history will stay as it is."
      </p>
    } else {
      <data_table.Table table={@table} label="Your changes" class="change-list">
        view cell(row, field) { <Cell row={row} field={field}/> }
      </data_table.Table>
      if @table.page_count > 1 { <data_table.Footer table={@table}/> }
    }
    <dialog.ConfirmDialog/>
  </section>
}

// An effect takes two replays of history, so it's only worked out for the rows that are showing.
view Cell(row: Row, field: Str) {
  change = visit.history.changes.get(row.index) else return
  when = calendar.year_name(change.at)

  match field {
    "at" => <button class="link" aria-label="Go to {when}" on.click={visit.go_to(change.at)}>
      {when}
    </button>
    "what" => "{row.what}"
    "effect" => "{captions.effect_of(change, visit.history)}"
    else => <TakeBackButton change={change} label="Take back: {row.what}, {when}"/>
  }
}

view TakeBackButton(change: Change, label: Str) {
  <button class="small" aria-label={label} on.click={visit.take_back(change)}>"Take back"</button>
}

fn start_afresh() {
  detail = "The cave will be as if you had never come."
  if await dialog.confirm(
    "Take back every change?",
    detail: detail,
    accept: "Take them back",
    is_destructive: true,
  ) {
    visit.take_everything_back()
  }
}
