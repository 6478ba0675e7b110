// The home that most scenes are played in.
import calls { Edit, ExportCall, Seen }
import test_tabs { BrowserTab }
import time { TimeOfDay }
import server/scenarios { TestClient, kill, start, wait }
import ./account { joined }
import ./basics
import ./chores { ListedChore }
import ./clients
import ./history
import ./homes
import ./model/chore { ChoreDetails, basic, march, weekly }
import ./model/home { HomeDetails, Note }
import ./model/report { Report }
import ./model/visit { Booking, DayMeant }
import ./next_visit { NextVisit }
import ./pins
import ./visits

pub data TestHome { id: Text, cleaner: TestClient }

// Rosa cleans it. From the most overdue, its chores are Bath, Mop, Dust, Beds, Oven and Windows.
// They're added in another order, so that a list that isn't sorted is noticed.
pub fn elm_road(zone: Str = "UTC") -> TestHome {
  cleaner = joined("rosa")
  id = cleaner.send(Server.homes.add(HomeDetails { name: "Elm Road", zone }))
  for details in [
    weekly("Oven", 50, 0),
    weekly("Dust", 30, 5),
    weekly("Bath", 60, 20),
    weekly("Windows", 140, -3),
    weekly("Mop", 45, 10),
    weekly("Beds", 35, 1),
  ] {
    cleaner.send(Server.chores.add(id, details))
  }

  TestHome { id, cleaner }
}

// Adds Vacuum and then Toilet, which is the more overdue of the two.
pub fn TestHome.with_basics(self) -> TestHome {
  for details in [basic("Vacuum", 35, -4), basic("Toilet", 15, -1)] { @add_chore(details) }
  self
}

pub fn TestHome.open(self, person: TestClient, section: Str) -> BrowserTab {
  person.open_tab("/homes/{@id}/{section}")
}

pub fn TestHome.chores(self) -> List<ListedChore> { @cleaner.send(Server.chores.list(@id)) }

pub fn TestHome.chore(self, name: Str) -> ListedChore {
  copy (@chores().first_where(it => it.details.name == name) else panic("there's no such chore"))
}

pub fn TestHome.add_chore(self, details: ChoreDetails) {
  @cleaner.send(Server.chores.add(@id, details))
}

pub fn TestHome.edit_chore(self, name: Str, make_edit: fn(edit ChoreDetails)) {
  was = @chore(name)
  var details = copy was.details
  make_edit(edit details)
  _ = @cleaner.send(Server.chores.update(@id, was.id, Edit.of(was.details, details)))
}

pub fn TestHome.mark(self, name: Str, is_basic: Bool = true) {
  @edit_chore(name, it => { it.is_basic = is_basic })
}

pub fn TestHome.remove_chore(self, name: Str) {
  was = @chore(name)
  @cleaner.send(Server.chores.remove(@id, was.id, Seen.of(was.details)))
}

// Three hours from 10:00 on that day of March, every week.
pub fn on_day(day: Int) -> Booking {
  Booking { day: march(day), time: TimeOfDay.of(10, 0, 0) else never }
}

// The visit starts an hour after the scene does. Bath, Mop, Dust and Beds take 170 of its minutes.
pub fn TestHome.booked(self) -> TestHome {
  @book(on_day(1))
  self
}

pub fn TestHome.book(self, booking: Booking) { @cleaner.send(Server.visits.book(@id, booking)) }

pub fn TestHome.visit(self) -> NextVisit {
  @cleaner.send(Server.next_visit.show(@id)) else panic("no visit is booked")
}

// The planned chores and their minutes, as in "Bath, Mop: 105".
pub fn TestHome.plan(self) -> Text {
  planned = @visit().planned.map(it => it.chore.details)
  "{planned.map(it => it.name).join(", ")}: {planned.sum(it => it.minutes)}"
}

pub fn TestHome.rebook(self, booking: Booking) {
  visit = @visit()
  _ = @cleaner.send(Server.visits.rebook(@id, visit.id, Edit.of(visit.booking, booking)))
}

pub fn TestHome.cancel(self) {
  visit = @visit()
  @cleaner.send(Server.visits.cancel(@id, visit.id, Seen.of(visit.booking)))
}

pub fn TestHome.new_code(self) -> Text {
  @cleaner.send(Server.clients.invite(@id, "Someone"))
  @cleaner.send(Server.clients.list(@id)).invitations.last()?.code else never
}

// Has someone join the site, and accept an invitation to this home.
pub fn TestHome.client(self, name: Str) -> TestClient {
  client = joined(name)
  client.send(Server.clients.accept(@id, @new_code()))
  client
}

// The call that the chore's Pin button would make now.
pub fn TestHome.pin(self, name: Str) -> ExportCall<()> {
  visit = @visit()
  items = visit.planned + visit.left_out
  item = items.first_where(it => it.chore.details.name == name) else panic("there's no such chore")
  Server.pins.pin(@id, visit.id, item.chore.id, Seen.of(item.pushes_out))
}

pub fn TestHome.unpin(self, name: Str) -> ExportCall<()> {
  Server.pins.unpin(@id, @visit().id, @chore(name).id)
}

pub fn TestHome.set_aside(self, name: Str) -> ExportCall<()> {
  Server.basics.set_aside(@id, @visit().id, @chore(name).id)
}

pub fn TestHome.put_back(self, name: Str) -> ExportCall<()> {
  Server.basics.put_back(@id, @visit().id, @chore(name).id)
}

pub fn TestHome.pinned(self) -> List<Text> {
  @visit().planned.filter(it => it.is_pinned).map(it => Text(it.chore.details.name))
}

pub fn TestHome.start_and_tick(self, names: [Str], meant: DayMeant? = none) {
  visit_id = @visit().id
  @cleaner.send(Server.visits.start(@id, visit_id, meant))
  for name in names {
    @cleaner.send(Server.visits.tick(@chore(name).id, @id, visit_id, true))
  }
}

pub type Stage = open | time_has_come | under_way

// Takes the visit that `booked` made to that stage. `ticked` only counts if it's under way.
pub fn TestHome.reach(self, stage: Stage, ticked: [Str] = []) {
  match stage {
    :open => {}
    :time_has_come => wait(1h)
    :under_way => @start_and_tick(ticked)
  }
}

pub fn TestHome.undo_start(self) { @cleaner.send(Server.visits.undo_start(@id, @visit().id)) }

// The call that the Finish button would make now.
pub fn TestHome.finish(self, note: Note = "") -> ExportCall<()> {
  visit = @visit()
  Server.visits.finish(@id, visit.id, Seen.of(visit.done_ids), note)
}

// The first page of past visits, as the cleaner or someone else is sent it.
pub fn TestHome.reports(self, reader: TestClient? = none) -> List<Report> {
  (reader else @cleaner).send(Server.history.list(@id, none)).reports
}

pub fn TestHome.latest_report(self, reader: TestClient? = none) -> Report { @reports(reader)[0] }

// Kills the server, and starts it again on what it had saved.
pub fn restart_server() {
  kill()
  start([])
}
