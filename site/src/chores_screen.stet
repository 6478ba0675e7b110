// All of a home's chores, in a table that starts with the most overdue.
import calls
import icons { Icon }
import extra/data_table { DataTable, Query }
import widgets/dialog
import widgets/menus
import ../../src/chores { ListedChore }
import ../../src/homes
import ./chore_dialogs { EditChoreDialog, NewChoreDialog }
import ./chore_parts { BasicBadge, Lateness, RoomIcon }
import ./chore_table { ChoreColumn, Row, column_for, columns }
import ./home_layout { HomeLayout }

view ChoresScreen(home_id: Text) at "/homes/{home_id}/chores" in HomeLayout {
  live home = await Server.homes.one(home_id)
  live listed = await Server.chores.list(home_id)
  var query = Query {}
  live rows = @listed.map(chore => Row(chore, @query.search))
  live table = data_table.table(
    @rows,
    row => row.chore.id,
    columns(@home.may_manage),
    @query,
    is_paged: false,
    on.query: @query = value,
  )
  var is_adding = false
  var editing_id: Text? = none

  <DataTable table={@table} label="Chores" empty="No chores have been listed yet.">
    view buttons() {
      if @home.may_manage {
        <button class="primary" on.click={@is_adding = true}>
          <Icon name={icons.plus}/>"Add a chore"
        </button>
      }
    }
    view cell(row, field) {
      if field == "actions" {
        <RowMenu home_id={home_id} chore={row.chore} on.change={@editing_id = row.chore.id}/>
      } else {
        <Cell chore={row.chore} column={column_for(field)}/>
      }
    }
  </DataTable>
  if @is_adding {
    <NewChoreDialog home_id={home_id} listed={@listed} on.close={@is_adding = false}/>
  }
  if @listed.first_where(it => it.id == @editing_id) is some(chore) {
    <EditChoreDialog home_id={home_id} chore={chore} on.close={@editing_id = none}/>
  }
}

view Cell(chore: ListedChore, column: ChoreColumn) {
  live details = chore.details

  match column {
    :chore => <span class="named">
      <RoomIcon room={@details.room}/>
      <span class="labeled">
        <b>{@details.name}</b> if @details.is_basic { <BasicBadge/> }
      </span>
    </span>
    :today => <Lateness days_overdue={chore.days_overdue}/>
    else => "{column.text(chore)}"
  }
}

view RowMenu(home_id: Text, chore: ListedChore, on.change) {
  live name = chore.details.name
  live decision = calls.deciding_on(chore.details)

  action remove() {
    skip if running

    if await dialog.confirm("Remove “{@name}”?", accept: "Remove", is_destructive: true) {
      await Server.chores.remove(home_id, chore.id, @decision.seen)
    }
  }

  <menus.Menu class="ghost icon" aria-label="Options for {@name}">
    view label() { <Icon name={icons.ellipsis}/> }
    <menus.MenuItem on.click={on.change()}>"Edit this chore"</menus.MenuItem>
    <menus.MenuItem on.click={remove()}>"Remove this chore"</menus.MenuItem>
  </menus.Menu>
}
