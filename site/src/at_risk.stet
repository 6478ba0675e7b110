// What the time bar crosses out, which is the cost of pinning the left-out chore that has the
// pointer or the focus. The visit's screen makes one `at_risk`, each `LeftOutRow` reports to it,
// and the bar is given its `names`.
import page
import ../../src/next_visit { NextVisit, VisitChore }
import ./pin_row { PinRow }

// `state` is the selector for a row that has it.
pub table Cursor | state: Str {
  pointer        | ":hover"
  focus          | ":has(:focus:enabled)"
}

pub helper at_risk(visit: NextVisit?) {
  // The chore that each is on, in the order that they got there.
  var cursors: List<(Cursor, Text)> = []

  // If they're on different chores, the one that came last counts.
  pub live names = cost_of(visit, @cursors.last()?.1)

  pub fn enter(cursor: Cursor, chore_id: Str) {
    leave(cursor)
    @cursors.push((cursor, chore_id))
  }

  pub fn leave(cursor: Cursor) { @cursors.retain(it => it.0 != cursor) }

  // No event says that they've left a row or a button that's removed or disabled under them. So
  // this finds each row again by its `data-left-out`, and asks the browser.
  task check_after_redraw {
    restart on visit

    await next_draw()
    @cursors.retain(((cursor, id)) => page.exists("[data-left-out='{id}']{cursor.state}"))
  }
}

fn cost_of(next: NextVisit?, chore_id: Text?) -> List<Text> {
  visit = next else return []
  if visit.has_started { return [] }
  visit.left_out.first_where(it => it.chore.id == chore_id)?.pushes_out else []
}

pub view LeftOutRow(home_id: Text, visit: NextVisit, item: VisitChore, risk: at_risk) {
  <PinRow
    home_id={home_id}
    visit={visit}
    item={item}
    data-left-out={item.chore.id}
    on.pointerenter={risk.enter(:pointer, item.chore.id)}
    on.focusin={risk.enter(:focus, item.chore.id)}
    on.pointerleave={risk.leave(:pointer)}
    on.focusout={risk.leave(:focus)}
  />
}
