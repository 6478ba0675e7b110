// A visit that's under way. The cleaner ticks chores off, and clients can follow along.
import ../../src/homes { HomeSummary }
import ../../src/next_visit { NextVisit, VisitChore }
import ../../src/visits
import ./chore_parts { ChoreFacts, LabeledName, PinnedBadge, RoomIcon }
import ./pin_row { PushedOut }

pub view Checklist(home: HomeSummary, visit: NextVisit) {
  <div class="halves">
    <section class="planned">
      <div class="row">
        <h2>"Checklist"</h2>
        <span class="badge primary end">
          "{visit.planned.count(it => it.is_done)} of {visit.planned.size} done"
        </span>
      </div>
      <p class="muted">"The visit has started, so its pins are locked."</p>
      <TickList home={home} visit_id={visit.id} items={visit.planned}/>
    </section>
    <section class="left-out">
      <h2>"If there's time"</h2>
      <p class="muted">"These aren't in the plan. Any that are ticked count as done."</p>
      if visit.left_out.is_empty() { <p class="empty">"Every chore is in the plan."</p> }
      <TickList home={home} visit_id={visit.id} items={visit.left_out}/>
    </section>
  </div>
}

view TickList(home: HomeSummary, visit_id: Text, items: [VisitChore]) {
  <ol class="rows">
    for item in items key item.chore.id { <TickRow home={home} visit_id={visit_id} item={item}/> }
  </ol>
}

view TickRow(home: HomeSummary, visit_id: Text, item: VisitChore) {
  live chore = item.chore

  // A tick shows at once, and goes back if it can't be saved.
  live is_done = Server.visits.tick.pending_for(@chore.id)?.is_done else item.is_done

  <li class.done={@is_done}>
    <label>
      <input
        type="checkbox"
        aria-label={@chore.details.name}
        checked={@is_done}
        disabled={not home.may_manage}
        on.change={Server.visits.tick(@chore.id, home.id, visit_id, checked)}
      />
      <RoomIcon room={@chore.details.room}/>
      <span class="words">
        <LabeledName item={item}/>
        <ChoreFacts chore={@chore} is_done={@is_done}/>
        if item.is_pinned { <PushedOut names={item.pushes_out}/> }
      </span>
      if item.is_pinned { <PinnedBadge/> }
    </label>
  </li>
}
