// Which of the left-out chores has the pointer or the focus.
import page
import ../../src/next_visit { NextVisit }

// `state` is the selector for a row that has it.
pub table Cursor | state: Str {
  pointer        | ":hover"
  focus          | ":has(:focus:enabled)"
}

pub helper considering(visit: NextVisit?) {
  var cursors: List<(Cursor, Text)> = []

  // If they're on different chores, the one that came last counts.
  pub live chore_id = @cursors.last()?.1

  pub fn enter(cursor: Cursor, id: Str) {
    leave(cursor)
    @cursors.push((cursor, id))
  }

  pub fn leave(cursor: Cursor) { @cursors.retain(it => it.0 != cursor) }

  // No event says that they've left a row or a button that's removed or disabled under them.
  task check_after_redraw {
    restart on visit

    await next_draw()
    @cursors.retain(((cursor, id)) => page.exists("[data-left-out='{id}']{cursor.state}"))
  }
}
