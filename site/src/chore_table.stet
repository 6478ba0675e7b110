// The columns of the table under Chores, what their cells say, and which rows a search finds.
import fields
import locale
import text_search
import extra/data_table { FilterOption, column }
import ../../share/rooms { Room }
import ../../share/wording
import ../../src/chores { ListedChore }
import ./chore_parts { basic_label }

// `field` is the part of a Row that the column sorts by.
pub table ChoreColumn | field: Str                 | label: Str {
  chore               | "chore.details.name"       | "Chore"
  room                | "chore.details.room"       | "Room"
  takes               | "chore.details.minutes"    | "Takes"
  how_often           | "chore.details.every_days" | "How often"
  last_done           | "chore.details.last_done"  | "Last done"
  today               | "chore.days_overdue"       | "Today"
}

pub fn column_for(field: Str) -> ChoreColumn {
  ChoreColumn.all.first_where(it => it.field == field) else panic("there's no such column")
}

pub fn ChoreColumn.text(self, chore: ListedChore) -> Text {
  details = chore.details
  match self {
    :chore => details.name
    :room => details.room.label
    :takes => wording.minutes(details.minutes)
    :how_often => wording.how_often(details.every_days)
    :last_done => details.last_done.map(day => locale.date(day)) else "Not yet"
    :today => wording.lateness(chore.days_overdue)
  }
}

pub fn columns(may_manage: Bool) -> List<data_table.Column> {
  room_options = Room.all.map(room => FilterOption { value: room.name, label: room.label })
  var all = ChoreColumn.all.map(it => match it {
    :chore => column(it.field, it.label, width: 300, cell_class: "wrap", also_shows: ["phrase"])
    :room => column(it.field, it.label, options: room_options, cell_class: "wide-only")

    // The table mustn't search these itself, since it would read the figures behind them.
    else => column(it.field, it.label, searchable: false)
  })

  if may_manage { all.push(data_table.actions_column("Change")) }
  all
}

// A search finds a row in either of two ways:
// - Its name and room have each of the words. The table does that by itself.
// - It shows the whole phrase, as `shows_phrase` decides.
// The table can't be told to keep a row, and only searches a row's fields. So a row that shows the
// phrase has it in `phrase`, which is never drawn. Any other has "" there.
pub data Row { chore: ListedChore, phrase: Text }

pub Row is fields.Fields

pub fn Row.new(chore: ListedChore, typed: Str) -> Row {
  phrase = typed.trim()
  Row { chore, phrase: if shows_phrase(chore, phrase) { phrase } else { "" } }
}

fn shows_phrase(chore: ListedChore, phrase: Str) -> Bool {
  ChoreColumn.all.any(it => text_search.contains(it.text(chore), phrase))
    or (chore.details.is_basic and text_search.contains(basic_label, phrase))
}
