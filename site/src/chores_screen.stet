// All of a home's chores, in a table that starts with the most overdue.
import calls
import fields
import icons { Icon }
import locale
import text_search
import extra/data_table { DataTable, FilterOption, Query, column }
import widgets/dialog
import widgets/menus
import ../../share/rooms { Room }
import ../../share/wording
import ../../src/chores { ListedChore }
import ../../src/homes
import ./chore_dialogs { EditChoreDialog, NewChoreDialog }
import ./chore_parts { BasicBadge, Lateness, RoomIcon, basic_label }
import ./home_layout { HomeLayout }

// The table looks for each typed word in the name, the room and `found_in`. That's the cell or the
// label that has the whole of what's typed, if any does.
data Row { chore: ListedChore, found_in: Text }

Row is fields.Fields

// The table mustn't search the other columns itself, since it would read the figures behind them.
fn columns(may_manage: Bool) -> List<data_table.Column> {
  room_options = Room.all.map(room => FilterOption { value: room.name, label: room.label })
  var all: List<data_table.Column> = [
    column("chore.details.name", "Chore", width: 300, cell_class: "wrap", also_shows: ["found_in"]),
    column("chore.details.room", "Room", options: room_options, cell_class: "wide-only"),
    column("chore.details.minutes", "Takes", searchable: false),
    column("chore.details.every_days", "How often", searchable: false),
    column("chore.details.last_done", "Last done", searchable: false),
    column("chore.days_overdue", "Today", searchable: false),
  ]

  if may_manage { all.push(data_table.actions_column("Change")) }
  all
}

fn cell_text(chore: ListedChore, field: Str) -> Text {
  details = chore.details
  match field {
    "chore.details.name" => details.name
    "chore.details.room" => details.room.label
    "chore.details.minutes" => wording.minutes(details.minutes)
    "chore.details.every_days" => wording.how_often(details.every_days)
    "chore.details.last_done" => details.last_done.map(day => locale.date(day)) else "Not yet"
    else => wording.lateness(chore.days_overdue)
  }
}

fn row_for(chore: ListedChore, typed: Str) -> Row {
  var shown = columns(may_manage: false).map(it => cell_text(chore, it.field))
  if chore.details.is_basic { shown.push(basic_label) }
  Row {
    chore,
    found_in: shown.first_where(text => text_search.contains(text, typed.trim())) else "",
  }
}

view ChoresScreen(home_id: Text) at "/homes/{home_id}/chores" in HomeLayout {
  live home = await Server.homes.one(home_id)
  live listed = await Server.chores.list(home_id)
  var query = Query {}
  live rows = @listed.map(chore => row_for(chore, @query.search))
  live table = data_table.table(
    @rows,
    row => row.chore.id,
    columns(@home.may_manage),
    @query,
    is_paged: false,
    on.query: @query = value,
  )
  var is_adding = false
  var editing_id: Text? = none

  <DataTable table={@table} label="Chores" empty="No chores have been listed yet.">
    view buttons() {
      if @home.may_manage {
        <button class="primary" on.click={@is_adding = true}>
          <Icon name={icons.plus}/>"Add a chore"
        </button>
      }
    }
    view cell(row, field) {
      if field == "actions" {
        <RowMenu home_id={home_id} chore={row.chore} on.change={@editing_id = row.chore.id}/>
      } else {
        <Cell chore={row.chore} field={field}/>
      }
    }
  </DataTable>
  if @is_adding {
    <NewChoreDialog home_id={home_id} listed={@listed} on.close={@is_adding = false}/>
  }
  if @listed.first_where(it => it.id == @editing_id) is some(chore) {
    <EditChoreDialog home_id={home_id} chore={chore} on.close={@editing_id = none}/>
  }
}

view Cell(chore: ListedChore, field: Str) {
  live details = chore.details

  match field {
    "chore.details.name" => <span class="named">
      <RoomIcon room={@details.room}/>
      <span class="labeled">
        <b>{@details.name}</b> if @details.is_basic { <BasicBadge/> }
      </span>
    </span>
    "chore.days_overdue" => <Lateness days_overdue={chore.days_overdue}/>
    else => "{cell_text(chore, field)}"
  }
}

view RowMenu(home_id: Text, chore: ListedChore, on.change) {
  live name = chore.details.name
  live decision = calls.deciding_on(chore.details)

  action remove() {
    skip if running

    if await dialog.confirm("Remove “{@name}”?", accept: "Remove", is_destructive: true) {
      await Server.chores.remove(home_id, chore.id, @decision.seen)
    }
  }

  <menus.Menu class="ghost icon" aria-label="Options for {@name}">
    view label() { <Icon name={icons.ellipsis}/> }
    <menus.MenuItem on.click={on.change()}>"Edit this chore"</menus.MenuItem>
    <menus.MenuItem on.click={remove()}>"Remove this chore"</menus.MenuItem>
  </menus.Menu>
}
