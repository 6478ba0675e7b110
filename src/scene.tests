// The home that most scenes are played in.
import test_tabs { BrowserTab }
import server/scenarios { TestClient }
import ./account { joined }
import ./chores { ListedChore }
import ./homes
import ./model/chore { weekly }
import ./model/home { HomeDetails }

pub data TestHome { id: Text, cleaner: TestClient }

// Rosa cleans it. From the most overdue, its chores are Bath, Mop, Dust, Beds, Oven and Windows.
// They're added in another order, so that a list that isn't sorted is noticed.
pub fn elm_road(zone: Str = "UTC") -> TestHome {
  cleaner = joined("rosa")
  id = cleaner.send(Server.homes.add(zone, HomeDetails { name: "Elm Road" }))
  for details in [
    weekly("Oven", 50, 0),
    weekly("Dust", 30, 5),
    weekly("Bath", 60, 20),
    weekly("Windows", 140, -3),
    weekly("Mop", 45, 10),
    weekly("Beds", 35, 1),
  ] {
    cleaner.send(Server.chores.add(id, details))
  }

  TestHome { id, cleaner }
}

pub fn TestHome.open(self, person: TestClient, section: Str) -> BrowserTab {
  person.open_tab("/homes/{@id}/{section}")
}

pub fn TestHome.chores(self) -> List<ListedChore> { @cleaner.send(Server.chores.list(@id)) }

pub fn TestHome.chore(self, name: Str) -> ListedChore {
  copy (@chores().first_where(it => it.details.name == name) else panic("there's no such chore"))
}
