// The small pieces that show a chore, wherever it's listed.
import icons { Icon }
import locale
import ../../share/rooms { Room }
import ../../share/wording
import ../../src/chores { ListedChore }
import ../../src/next_visit { VisitChore }

pub view RoomIcon(room: Room) {
  <span class="room-icon room-{room.name}" role="img" aria-label={room.label}>
    <RoomSymbol room={room}/>
  </span>
}

pub view RoomSymbol(room: Room) {
  match room {
    :kitchen => <Icon name={icons.cooking_pot}/>
    :bathroom => <Icon name={icons.bath}/>
    :bedroom => <Icon name={icons.bed_double}/>
    :living => <Icon name={icons.sofa}/>
    :laundry => <Icon name={icons.shirt}/>
    :whole_home => <Icon name={icons.house}/>
  }
}

pub view Lateness(days_overdue: Int) {
  <span class="lateness" class.late={days_overdue > 0} class.very-late={days_overdue >= 14}>
    {wording.lateness(days_overdue)}
  </span>
}

pub view ChoreFacts(chore: ListedChore, is_done: Bool = false) {
  <small class="facts muted">
    "{wording.minutes(chore.details.minutes)} · "
    if is_done { "Done" } else { <Lateness days_overdue={chore.days_overdue}/> }
  </small>
}

pub view PinnedBadge() {
  <span class="badge primary"><Icon name={icons.pin}/>"Pinned"</span>
}

pub const basic_label = "Every visit"

pub view BasicBadge() {
  <span class="badge basic"><Icon name={icons.repeat}/>{basic_label}</span>
}

// A chore's name in one of the next visit's lists.
pub view LabeledName(item: VisitChore) {
  <span class="labeled">
    <b>{item.chore.details.name}</b>
    if item.is_basic { <BasicBadge/> }
    if item.is_set_aside { <span class="badge warning set-aside">"Not this time"</span> }
    if item.skipped_on is some(day) {
      <span class="badge warning carried">"Skipped on {locale.date(day, :month_and_day)}"</span>
    }
  </span>
}

// The quotes keep the names apart, since one may have an "and" of its own.
pub fn quoted_list(names: [Text]) -> Text { locale.list(names.map(name => Text("“{name}”"))) }
