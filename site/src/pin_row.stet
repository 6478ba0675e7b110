// A chore in the next visit's lists, with what pinning it costs and the button that does so. A
// basic has one that sets it aside instead.
import calls { Seen }
import icons { Icon }
import ../../src/basics
import ../../src/next_visit { NextVisit, VisitChore }
import ../../src/pins
import ./chore_parts { ChoreFacts, LabeledName, PinnedBadge, RoomIcon, quoted_list }

pub view PinRow(home_id: Text, visit: NextVisit, item: VisitChore, ...li) {
  <li class.pinned={item.is_pinned} ...>
    <RoomIcon room={item.chore.details.room}/>
    <div class="words">
      <LabeledName item={item}/>
      <ChoreFacts chore={item.chore}/>
      if item.is_pinned {
        <PushedOut names={item.pushes_out}/>
      } else if cost(item, visit) is some(sentence) {
        <small class="cost">{sentence}</small>
      }
    </div>
    if visit.has_started {
      if item.is_pinned { <PinnedBadge/> }
    } else if item.is_basic {
      <AsideButton home_id={home_id} visit_id={visit.id} item={item}/>
    } else {
      <PinButton home_id={home_id} visit_id={visit.id} item={item}/>
    }
  </li>
}

pub view PushedOut(names: [Text]) {
  <small class="cost paid">"Pushed out {in_words(names)}"</small>
}

fn in_words(names: [Text]) -> Text {
  if names.is_empty() { "nothing" } else { quoted_list(names) }
}

// What pinning a chore would cost, or why it can't be pinned.
fn cost(item: VisitChore, visit: NextVisit) -> Text? {
  if visit.has_started or item.is_basic or visit.planned.has(item) { return none }
  match item.pin_refusal {
    none => "Would push out {in_words(item.pushes_out)}"
    some(:too_many) => none  // That's said once, above the list.
    some(refusal) => refusal.reason()
  }
}

view PinButton(home_id: Text, visit_id: Text, item: VisitChore) {
  live chore = item.chore

  if item.is_pinned {
    <button
      class="unpin"
      aria-label="Unpin {@chore.details.name}"
      on.click={await Server.pins.unpin(home_id, visit_id, @chore.id)}
    >
      <Icon name={icons.pin_off}/>"Unpin"
    </button>
  } else {
    <button
      aria-label="Pin {@chore.details.name}"
      disabled={item.pin_refusal is not none}
      on.click={
        // allow(unchecked-edit): Each pin changes the other rows' costs as the person watches.
        await Server.pins.pin(home_id, visit_id, @chore.id, Seen.of(item.pushes_out))
      }
    >
      <Icon name={icons.pin}/>"Pin"
    </button>
  }
}

view AsideButton(home_id: Text, visit_id: Text, item: VisitChore) {
  live chore = item.chore

  if item.is_set_aside {
    <button
      aria-label="Put back {@chore.details.name}"
      on.click={await Server.basics.put_back(home_id, visit_id, @chore.id)}
    >
      "Put back"
    </button>
  } else {
    <button
      aria-label="Set aside {@chore.details.name}"
      on.click={await Server.basics.set_aside(home_id, visit_id, @chore.id)}
    >
      "Set aside"
    </button>
  }
}
