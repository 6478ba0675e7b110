// All of a home's chores, in a table that starts with the most overdue.
import calls
import icons { Icon }
import locale
import extra/data_table { DataTable, FilterOption, column }
import widgets/dialog
import widgets/menus
import ../../share/rooms { Room }
import ../../share/wording
import ../../src/chores { ListedChore }
import ../../src/homes
import ./chore_dialogs { EditChoreDialog, NewChoreDialog }
import ./chore_parts { BasicBadge, Lateness, RoomIcon }
import ./home_layout { HomeLayout }

fn columns(may_manage: Bool) -> List<data_table.Column> {
  room_options = Room.all.map(room => FilterOption { value: room.name, label: room.label })
  var all: List<data_table.Column> = [
    column("details.name", "Chore", width: 300, cell_class: "wrap"),
    column("details.room", "Room", options: room_options, cell_class: "wide-only"),
    column("details.minutes", "Takes"),
    column("details.every_days", "How often"),
    column("details.last_done", "Last done"),
    column("days_overdue", "Today"),
  ]

  if may_manage { all.push(data_table.actions_column("Change")) }
  all
}

view ChoresScreen(home_id: Text) at "/homes/{home_id}/chores" in HomeLayout {
  live home = await Server.homes.one(home_id)
  live rows = await Server.chores.list(home_id)
  live table = data_table.table(@rows, row => row.id, columns(@home.may_manage), is_paged: false)
  var is_adding = false
  var editing_id: Text? = none

  <DataTable table={@table} label="Chores" empty="No chores have been listed yet.">
    view buttons() {
      if @home.may_manage {
        <button class="primary" on.click={@is_adding = true}>
          <Icon name={icons.plus}/>"Add a chore"
        </button>
      }
    }
    view cell(row, field) {
      if field == "actions" {
        <RowMenu home_id={home_id} chore={row} on.change={@editing_id = row.id}/>
      } else {
        <Cell chore={row} field={field}/>
      }
    }
  </DataTable>
  if @is_adding {
    <NewChoreDialog home_id={home_id} listed={@rows} on.close={@is_adding = false}/>
  }
  if @rows.first_where(row => row.id == @editing_id) is some(chore) {
    <EditChoreDialog home_id={home_id} chore={chore} on.close={@editing_id = none}/>
  }
}

view Cell(chore: ListedChore, field: Str) {
  live details = chore.details

  match field {
    "details.name" => <span class="named">
      <RoomIcon room={@details.room}/>
      <span class="labeled">
        <b>{@details.name}</b> if @details.is_basic { <BasicBadge/> }
      </span>
    </span>
    "details.room" => "{@details.room.label}"
    "details.minutes" => "{wording.minutes(@details.minutes)}"
    "details.every_days" => "{wording.how_often(@details.every_days)}"
    "details.last_done" => "{@details.last_done.map(day => locale.date(day)) else "Not yet"}"
    else => <Lateness days_overdue={chore.days_overdue}/>
  }
}

view RowMenu(home_id: Text, chore: ListedChore, on.change) {
  live name = chore.details.name
  live decision = calls.deciding_on(chore.details)

  action remove() {
    skip if running

    if await dialog.confirm("Remove “{@name}”?", accept: "Remove", is_destructive: true) {
      await Server.chores.remove(home_id, chore.id, @decision.seen)
    }
  }

  <menus.Menu class="ghost icon" aria-label="Options for {@name}">
    view label() { <Icon name={icons.ellipsis}/> }
    <menus.MenuItem on.click={on.change()}>"Edit this chore"</menus.MenuItem>
    <menus.MenuItem on.click={remove()}>"Remove this chore"</menus.MenuItem>
  </menus.Menu>
}
