// What was done and skipped at each past visit, beside what has been waiting longest.
import icons { Icon }
import ../../share/wording
import ../../src/chores
import ../../src/history
import ../../src/model/report { Report, ReportLine }
import ./dates
import ./home_layout { HomeLayout }
import ./waiting_longest { WaitingLongest }

view HistoryScreen(
  home_id: Text,
  before: Text? = none,
) at "/homes/{home_id}/history" in HomeLayout {
  live queue = await Server.chores.list(home_id)
  live page = await Server.history.list(home_id, before)

  <div class="halves">
    <section>
      <h2>"Waiting longest"</h2>
      <p class="muted">"The overdue chores, as of today."</p>
      <WaitingLongest queue={@queue}/>
    </section>
    <section>
      <h2>"What was done"</h2>
      <p class="muted">"The latest visit comes first."</p>
      if @page.reports.is_empty() { <p class="empty">"No visit has been finished yet."</p> }
      for report in @page.reports { <ReportCard report={report}/> }
      <nav class="row" aria-label="Pages">
        if before is not none { <a href="/homes/{home_id}/history">"Latest visits"</a> }
        if @page.next is some(next) {
          <a class="end" href="/homes/{home_id}/history?before={next}">"Older visits"</a>
        }
      </nav>
    </section>
  </div>
}

view ReportCard(report: Report) {
  <article class="card report">
    <div class="row">
      <h3>"{dates.day(report.day)}, {report.day.year}"</h3>
      <small class="muted end">
        "{report.done.size} done · {wording.minutes(report.done.sum(it => it.minutes))}"
      </small>
    </div>
    if not report.done.is_empty() { <Chips class="were-done" lines={report.done}/> }
    if not report.skipped.is_empty() {
      <h4 class="muted">"Skipped"</h4>
      <Chips class="were-skipped" lines={report.skipped}>
        view mark(line) {
          if line.was_pinned {
            <CarryMark is_carried={report.carried_ids.has(line.chore_id)}/>
          }
        }
      </Chips>
    }
    if not report.set_aside.is_empty() {
      <h4 class="muted">"Set aside"</h4>
      <Chips class="were-set-aside" lines={report.set_aside}/>
    }
    if not report.note.is_blank() {
      <p class="note">
        <Icon name={icons.message_square}/><span class="typed">{report.note}</span>
      </p>
    }
  </article>
}

// `mark` is drawn after each name.
view Chips(lines: [ReportLine], mark: view(ReportLine) = view(_line) {}, ...ul) {
  <ul ...>
    for line in lines {
      <li class="room-{line.room.name}">
        if line.was_pinned {
          <span role="img" aria-label="Pinned"><Icon name={icons.pin}/></span>
        }
        {line.name}
        mark(line)
      </li>
    }
  </ul>
}

view CarryMark(is_carried: Bool) {
  if is_carried {
    <small class="carried">"Carried over"</small>
  } else {
    <small class="left-behind">"Not carried over"</small>
  }
}
