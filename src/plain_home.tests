// Plays generated steps on the real server and on a plain model that's written from NOTES.md. A
// server that refused everything would keep most of the proved rules, and this would notice.
import calls { Seen }
import server/scenarios { TestClient, anonymous, as_user, wait }
import ./account
import ./basics
import ./chores
import ./main { play }
import ./model/chore { ChoreDetails, ChoreName, Minutes, march }
import ./model/visit { Booking, DayMeant }
import ./next_visit { NextVisit }
import ./overview
import ./pins
import ./scene { TestHome, elm_road, on_day }
import ./visits

with scenarios

// Elm Road's chores in the order that they're added, and the day of March when each is due.
table Job | title: ChoreName | minutes: Minutes | due: Int {
  oven    | "Oven"           | 50               | 1
  dust    | "Dust"           | 30               | -4
  bath    | "Bath"           | 60               | -19
  windows | "Windows"        | 140              | 4
  mop     | "Mop"            | 45               | -9
  beds    | "Beds"           | 35               | 0
}

// These make exact fits and near misses common.
table Length | minutes: Minutes {
  tiny       | 5
  short      | 79
  medium     | 110
  long       | 190
}

type Days = Int where 0 <= it <= 10

type Answer = nothing | booked_day | today

type Step =
  | add(Job)
  | resize(Job, Length)
  | redate(Job, Days)
  | mark(Job, Bool)
  | remove(Job)
  | pin(Job)
  | unpin(Job)
  | set_aside(Job)
  | put_back(Job)
  | book(Days, Length)
  | cancel
  | start(Answer)
  | undo_start
  | tick(Job, Bool)
  | finish
  | pass(Days)

// `since` is the day that it was last done, or else added.
data PlainChore { job: Job, minutes: Minutes, since: Int, due: Int, is_basic: Bool = false }

// A line of the checklist, as it was when Start was pressed.
data PlainLine { chore: PlainChore, pushed_out: List<Job> }

data PlainVisit {
  day: Int,
  minutes: Int,
  pins: List<Job> = [],
  skipped_on: Map<Job, Int> = Map(),
  aside: List<Job> = [],
  begun_on: Int? = none,
  checklist: List<PlainLine> = [],
  ticked: List<Job> = [],
}

data PlainReport {
  day: Int,
  done: List<(Text, Minutes)>,
  skipped: List<(Text, Minutes)>,
  set_aside: List<Text>,
  carried: List<Job> = [],
}

// Days are counted from March 1. It's always just after 09:00, and visits are at 10:00.
data PlainHome {
  today: Int = 1,
  chores: List<PlainChore>,
  visit: PlainVisit? = PlainVisit { day: 1, minutes: 180 },
  reports: List<PlainReport> = [],
}

test "the server agrees with a plain model of a home" (steps: [Step; 40]) {
  set_time_limit(5m)
  compare(steps)
}

test "they agree on a visit that's finished weeks late, with a chore that was added since" {
  compare([
    :remove(:oven), :start(:nothing), :tick(:bath, true), :tick(:dust, true), :finish,
    :start(:nothing), :tick(:bath, true), :finish,
    :pin(:windows), :pin(:beds), :pass(10), :pass(10), :pass(10), :add(:oven),
    :start(:nothing), :start(:booked_day), :start(:today), :tick(:oven, true), :finish,
  ])
}

test "whatever is done to a home during a visit, they agree on its plan" (steps: [Step; 12]) {
  set_time_limit(5m)
  before: List<Step> = [
    :pin(:oven), :pin(:beds), :start(:nothing), :tick(:bath, true), :tick(:beds, true),
  ]
  compare(before + steps[..] + [Step.finish])
}

test "they agree on a home whose basics are tight, before a visit and during it" (
  before_start: [Step; 10],
  after_start: [Step; 10],
) {
  set_time_limit(5m)
  tight: List<Step> = [
    :mark(:beds, true), :mark(:mop, true), :mark(:dust, true), :set_aside(:mop), :set_aside(:dust),
    :pin(:windows),
  ]
  compare(tight + before_start[..] + [Step.start(:today)] + after_start[..] + [Step.finish])
}

test "they agree on skipped pins that may not all fit once the basics are back" (
  before_start: [Step; 4],
  after_start: [Step; 4],
  next_week: [Step; 8],
) {
  set_time_limit(5m)
  tight: List<Step> = [
    :mark(:bath, true), :mark(:dust, true), :set_aside(:bath), :pin(:oven), :pin(:mop),
    :pin(:beds),
  ]
  first_visit = before_start[..] + [Step.start(:today)] + after_start[..] + [Step.finish]
  compare(tight + first_visit + next_week[..] + [Step.start(:today), :finish])
}

test "they agree on what would make room in a visit that a pin has nearly filled" (
  steps: [Step; 12],
) {
  set_time_limit(5m)
  full: List<Step> = [:mark(:dust, true), :mark(:mop, true), :set_aside(:mop), :pin(:windows)]
  compare(full + steps[..])
}

test "however late a visit is started and finished, they agree on its dates" (
  before_start: Days,
  answer: Answer,
  before_finish: Days,
) {
  set_time_limit(5m)
  compare([:pass(before_start), :start(answer), :tick(:bath, true), :pass(before_finish), :finish])
}

fn compare(steps: [Step]) {
  play(() => {
    var home = elm_road().booked()
    var ann = home.client("ann")
    var model = PlainHome {
      chores: Job.all.map(job => PlainChore {
        job,
        minutes: job.minutes,
        since: job.due - 7,
        due: job.due,
      }),
    }

    var signed_in_on = 1  // A sign-in lasts 30 days.
    for step in steps {
      next = after_step(model, step)
      refusal = try_step(home, ann, step, model.today)
      expect (refusal is none) == (next is not none)
      if refusal is some(message) {
        expect message.contains("basic aside") == setting_aside_helps(model, step)
      }

      if next is some(changed) { model = changed }
      if model.today >= signed_in_on + 30 {
        (home.cleaner, ann, signed_in_on) = (signed_in("rosa"), signed_in("ann"), model.today)
      }

      check_screens(home, ann, model)
    }
  })
}

// ## The model

fn PlainHome.line(self) -> List<PlainChore> { @chores.sorted_by(it => it.due) }

fn PlainHome.basics(self) -> List<PlainChore> { @chores.filter(it => it.is_basic) }

fn PlainHome.kept_basics(self) -> List<PlainChore> {
  aside = @visit?.aside else []
  @basics().filter(it => not aside.has(it.job))
}

fn PlainHome.plan(self, pins: [Job], minutes: Int) -> List<Job> {
  var planned = List<Job>(), used = 0
  pinned = @line().filter(it => pins.has(it.job))
  others = @line().filter(it => not pins.has(it.job) and not it.is_basic)
  for next in pinned + @kept_basics() + others {
    if used + next.minutes > minutes { continue }
    planned.push(next.job)
    used += next.minutes
  }

  planned
}

fn PlainHome.can_hold(self, pins: [Job], minutes: Int) -> Bool {
  planned = @plan(pins, minutes)
  pins.size <= 3
    and pins.all(job => planned.has(job))
    and @kept_basics().all(it => planned.has(it.job))
    and not @basics().any(it => pins.has(it.job))
    and @basics().sum(it => it.minutes) <= minutes
}

fn PlainHome.needs_basics_aside(self, visit: PlainVisit, job: Job) -> Bool {
  all_aside = PlainHome { ..self, visit: PlainVisit { ..visit, aside: Job.all } }
  not visit.pins.has(job)
    and not @can_hold(visit.pins + [job], visit.minutes)
    and all_aside.can_hold(visit.pins + [job], visit.minutes)
}

fn PlainHome.cost(self, visit: PlainVisit, job: Job) -> List<Job> {
  all_pins = if visit.pins.has(job) { copy visit.pins } else { visit.pins + [job] }
  if not @can_hold(all_pins, visit.minutes) { return [] }
  at = all_pins.find(job) else never
  plans = List.filled_by(all_pins.size + 1, count => @plan(all_pins[..count], visit.minutes))
  plans[at].filter(it => plans.find_last_where(planned => planned.has(it)) == at)
}

// The plan, with what each pin pushed out. Only before Start is it worked out afresh.
fn PlainHome.checklist(self, visit: PlainVisit) -> List<PlainLine> {
  if visit.begun_on is not none { return visit.checklist }
  @plan(visit.pins, visit.minutes).map(job => PlainLine {
    chore: @chores.first_where(it => it.job == job) else never,
    pushed_out: if visit.pins.has(job) { @cost(visit, job) } else { [] },
  })
}

fn PlainVisit.has_started(self, today: Int) -> Bool { today > @day or @begun_on is not none }

// Returns none if the step should be refused.
fn after_step(take home: PlainHome, step: Step) -> PlainHome? {
  today = home.today
  match step {
    :pass(days) => home.today += days
    :add(job) => {
      if home.chores.any(it => it.job == job) { return none }
      home.chores.push(PlainChore { job, minutes: job.minutes, since: today, due: today })
    }
    :resize(job, length) => {
      at = try home.chores.find_where(it => it.job == job)
      home.chores[at].minutes = length.minutes
    }
    :redate(job, days) => {
      at = try home.chores.find_where(it => it.job == job)
      home.chores[at].since = today - 3 * days
      home.chores[at].due = today - 3 * days + 7
    }
    :mark(job, is_basic) => {
      at = try home.chores.find_where(it => it.job == job)
      home.chores[at].is_basic = is_basic
    }
    :remove(job) => {
      if edit home.visit is some(visit) {
        if visit.ticked.has(job) { return none }
        visit.aside.retain(it => it != job)
        visit.checklist.retain(it => it.chore.job != job)
        for edit line in visit.checklist { line.pushed_out.retain(it => it != job) }
      }

      at = try home.chores.find_where(it => it.job == job)
      home.chores.remove(at)
    }
    :book(days, length) if home.visit is none => home.visit = PlainVisit {
      day: today + days,
      minutes: length.minutes,
    }
    :cancel => {
      if (try home.visit).begun_on is not none { return none }
      home.visit = none
    }
    :start(answer) => return after_start(home, answer)
    :finish => return after_finish(home)
    :tick(job, _) | :unpin(job) | :put_back(job) if not home.chores.any(it => it.job == job) =>
      return none
    :set_aside(job) if not home.basics().any(it => it.job == job) => return none
    else => home.visit = try visit_after_step(try home.visit, step, today)
  }

  marked = home.basics().map(it => it.job)
  if edit home.visit is some(open) and open.begun_on is none {
    open.aside.retain(job => marked.has(job))
  }

  if home.visit is some(visit) {
    if not home.can_hold(visit.pins, visit.minutes) { return none }
    if home.checklist(visit).sum(it => it.chore.minutes) > visit.minutes { return none }
  }

  home
}

// Whether a step would go through once every basic that can be set aside had been.
fn setting_aside_helps(take home: PlainHome, step: Step) -> Bool {
  for job in Job.all { home = after_step(home, :set_aside(job)) else home }
  after_step(home, step) is not none
}

fn after_start(take home: PlainHome, answer: Answer) -> PlainHome? {
  visit = copy try home.visit
  day = if answer is :booked_day { visit.day } else { home.today }
  if visit.begun_on is some(begun) {
    return if answer is :nothing or begun == day { home } else { none }
  }

  if day > home.today or (answer is :nothing and home.today > visit.day) { return none }
  if home.reports.count(it => it.day == day) == 5 { return none }
  home.visit = PlainVisit { ..visit, begun_on: day, checklist: home.checklist(visit) }
  home
}

fn visit_after_step(take visit: PlainVisit, step: Step, today: Int) -> PlainVisit? {
  match step {
    :pin(_) | :unpin(_) | :set_aside(_) | :put_back(_) if visit.has_started(today) => return none
    :pin(job) => if not visit.pins.has(job) { visit.pins.push(job) }
    :unpin(job) => {
      visit.pins.retain(it => it != job)
      _ = visit.skipped_on.swap_remove(job)
    }
    :set_aside(job) => if not visit.aside.has(job) { visit.aside.push(job) }
    :put_back(job) => visit.aside.retain(it => it != job)
    :book(days, length) if visit.begun_on is none or visit.day == today + days => {
      visit.day = today + days
      visit.minutes = length.minutes
    }
    :undo_start if visit.ticked.is_empty() => visit.begun_on = none
    :tick(job, is_done) if visit.begun_on is not none => {
      visit.ticked.retain(it => it != job)
      if is_done { visit.ticked.push(job) }
    }
    else => return none
  }

  visit
}

fn after_finish(take home: PlainHome) -> PlainHome? {
  visit = copy try home.visit
  day = try visit.begun_on
  planned = visit.checklist.map(it => it.chore)
  at_start = home.chores.map(now => planned.first_where(it => it.job == now.job) else now)
  home.reports.push(PlainReport {
    day,
    done: at_start
      .filter(it => visit.ticked.has(it.job))
      .sorted_by(it => it.due)
      .map(it => (Text(it.job.title), it.minutes)),
    skipped: planned
      .filter(it => not visit.ticked.has(it.job))
      .map(it => (Text(it.job.title), it.minutes)),
    set_aside: titles(
      home.chores
        .map(it => it.job)
        .filter(job => visit.aside.has(job) and not visit.ticked.has(job))
    ),
  })

  for edit done in home.chores {
    if not visit.ticked.has(done.job) { continue }
    done.since = max(done.since, day)
    done.due = done.since + 7
  }

  var next_day = visit.day + 7
  while next_day <= day or next_day < home.today { next_day += 7 }
  home.visit = PlainVisit { day: next_day, minutes: visit.minutes }
  var carried = List<Job>()
  for job in visit.pins {
    if not visit.ticked.has(job) and home.can_hold(carried + [job], visit.minutes) {
      carried.push(job)
    }
  }

  home.reports[home.reports.size - 1].carried = carried
  if edit home.visit is some(next) {
    next.pins = carried
    next.skipped_on = Map.of(carried, job => (job, day))
  }

  home
}

// ## The server

fn signed_in(name: Str) -> TestClient {
  reply = anonymous().post_call(Server.account.sign_in("{name}@example.com", "a-password"))
  as_user(name).with_login(reply)
}

// Returns the refusal's words, or none if the step was accepted.
fn try_step(home: TestHome, ann: TestClient, step: Step, today: Int) -> Text? {
  visit = home.cleaner.send(Server.next_visit.show(home.id))
  if step is :pin(_) and visit is none { return "" }
  if step is :resize(job, _)
      | :redate(job, _)
      | :mark(job, _)
      | :remove(job)
      | :pin(job)
      | :unpin(job)
      | :set_aside(job)
      | :put_back(job)
      | :tick(job, _) {
    // The page has no button for a chore that has gone.
    if not home.chores().any(it => it.details.name == job.title) { return "" }
  }

  take_step(home, ann, visit, step, today) catch refusal {
    expect refusal.status == 400
    return refusal.message
  }

  none
}

// The scene's helpers need a booked visit, and here the server has to refuse a call if there's
// none.
fn take_step(home: TestHome, ann: TestClient, visit: NextVisit?, step: Step, today: Int) {
  (id, rosa) = (home.id, home.cleaner)
  (visit_id, booking) = (visit?.id else "", visit?.booking else on_day(1))
  match step {
    :pass(days) => wait(24h * days)
    :add(job) =>
      home.add_chore(ChoreDetails { name: job.title, minutes: job.minutes, every_days: 7 })
    :resize(job, length) => home.edit_chore(job.title, it => { it.minutes = length.minutes })
    :redate(job, days) =>
      home.edit_chore(job.title, it => { it.last_done = march(today - 3 * days) })
    :mark(job, is_basic) => home.mark(job.title, is_basic)
    :remove(job) => home.remove_chore(job.title)
    :pin(job) => ann.send(home.pin(job.title))
    :unpin(job) => ann.send(Server.pins.unpin(id, visit_id, home.chore(job.title).id))
    :set_aside(job) => ann.send(Server.basics.set_aside(id, visit_id, home.chore(job.title).id))
    :put_back(job) => ann.send(Server.basics.put_back(id, visit_id, home.chore(job.title).id))
    :book(days, length) => {
      wanted = Booking { ..on_day(today + days), minutes: length.minutes }
      if visit is none { home.book(wanted) } else { home.rebook(wanted) }
    }
    :cancel => rosa.send(Server.visits.cancel(id, visit_id, Seen.of(booking)))
    :start(answer) => {
      meant: DayMeant? = match answer {
        :nothing => none
        :booked_day => :booked(booking.day)
        :today => :today
      }

      rosa.send(Server.visits.start(id, visit_id, meant))
    }
    :undo_start => rosa.send(Server.visits.undo_start(id, visit_id))
    :tick(job, is_done) =>
      rosa.send(Server.visits.tick(home.chore(job.title).id, id, visit_id, is_done))
    :finish => rosa.send(Server.visits.finish(id, visit_id, Seen.of(visit?.done_ids else []), ""))
  }
}

fn titles(jobs: [Job]) -> List<Text> { jobs.map(it => Text(it.title)) }

fn check_screens(home: TestHome, ann: TestClient, model: PlainHome) {
  line = model.line()
  expect ann.send(Server.chores.list(home.id)).map(it => (it.details.name, it.days_overdue))
    == line.map(it => (it.job.title, model.today - it.due))

  glance = ann.send(Server.overview.list())[0]
  expect glance.most_overdue?.details.name
    == line.first_where(it => it.due < model.today)?.job.title

  if model.reports.last() is some(expected) {
    report = home.latest_report(reader: ann)
    expect report.day == march(expected.day)
    expect report.done.map(it => (it.name, it.minutes)) == expected.done
    expect report.skipped.map(it => (it.name, it.minutes)) == expected.skipped
    expect report.set_aside.map(it => it.name) == expected.set_aside
    expect report.carried_ids.map(id => report.skipped.first_where(it => it.chore_id == id)?.name)
      == expected.carried.map(it => some(Text(it.title)))
  }

  reply = ann.send(Server.next_visit.show(home.id))
  expect reply?.booking.day == model.visit.map(it => march(it.day))
  (some(shown), some(visit)) = (reply, model.visit) else return
  expect shown.counts_for == march(visit.begun_on else visit.day)
    and shown.today == march(model.today)
  expect glance.counts_for == shown.counts_for and glance.today == shown.today
  checklist = model.checklist(visit)
  planned = checklist.map(it => it.chore.job)
  expect shown.has_started == visit.has_started(model.today) and shown.planned.size == planned.size
  expect glance.planned.map(it => (it.details.name, it.details.minutes))
    == checklist.map(it => (it.chore.job.title, it.chore.minutes))
  expect glance.pinned == titles(planned[..visit.pins.size])

  if after_finish(model) is some(finished) {
    expect shown.ids_to_carry
        .map(id => shown.planned.first_where(it => it.chore.id == id))
        .map(row => row?.chore.details.name)
      == (finished.visit?.pins else []).map(it => some(it.title))
  }

  chores_shown = checklist.map(it => it.chore) + line.filter(it => not planned.has(it.job))
  rows = shown.planned + shown.left_out
  expect rows.map(it => (it.chore.details.name, it.chore.details.minutes, it.chore.days_overdue))
    == chores_shown.map(it => (it.job.title, it.minutes, visit.day - it.due))

  for i, row in rows {
    job = chores_shown[i].job
    cost = if visit.begun_on is none {
      model.cost(visit, job)
    } else {
      checklist.get(i)?.pushed_out else []
    }

    expect (row.is_pinned, row.is_done, row.pushes_out)
      == (visit.pins.has(job), visit.ticked.has(job), titles(cost))
    if not shown.has_started {
      expect (row.pin_refusal?.reason().contains("aside makes room") == true)
        == model.needs_basics_aside(visit, job)
    }

    expect row.skipped_on == visit.skipped_on.get(job).map(day => march(day))
    expect row.is_set_aside == visit.aside.has(job)
    expect row.is_basic
      == if planned.has(job) { chores_shown[i].is_basic } else { row.is_set_aside }
  }
}
