// The chores that fit in the next visit, beside those that don't.
import ../../src/homes { HomeSummary }
import ../../src/next_visit { NextVisit, VisitChore }
import ./chore_parts { ChoreFacts, RoomIcon }

pub view Suggestion(home: HomeSummary, visit: NextVisit) {
  <div class="halves">
    <section class="planned">
      <h2>"In this visit"</h2>
      <p class="muted">"Pinned chores come first, and then the most overdue that fit."</p>
      if visit.planned.is_empty() {
        <p class="empty">
          "Nothing is planned yet. " <a href="/homes/{home.id}/chores">"See the chores"</a>
        </p>
      }
      <ol class="rows">
        for item in visit.planned key item.chore.id { <ChoreRow item={item}/> }
      </ol>
    </section>
    <section class="left-out">
      <h2>"Left for another time"</h2>
      <p class="muted">"These keep their place in line."</p>
      if visit.left_out.is_empty() { <p class="empty">"Nothing has to wait."</p> }
      <ol class="rows">
        for item in visit.left_out key item.chore.id { <ChoreRow item={item}/> }
      </ol>
    </section>
  </div>
}

view ChoreRow(item: VisitChore) {
  <li>
    <RoomIcon room={item.chore.details.room}/>
    <div class="words">
      <b>{item.chore.details.name}</b>
      <ChoreFacts chore={item.chore}/>
    </div>
  </li>
}
