// The overdue chores, each with a bar that's as long as its wait.
import icons { Icon }
import ../../src/chores { ListedChore }
import ./chore_parts { Lateness, RoomIcon }

pub view WaitingLongestLink(home_id: Text) {
  <a class="to-waiting" href="/homes/{home_id}/history">
    <Icon name={icons.hourglass}/>"Waiting longest"
  </a>
}

// `queue` starts with the most overdue.
pub view WaitingLongest(queue: [ListedChore]) {
  live overdue = queue.filter(it => it.days_overdue > 0)

  if @overdue.first() is some(longest) {
    <ol class="rows waiting">
      for chore in @overdue {
        <li>
          <RoomIcon room={chore.details.room}/>
          <div class="words">
            <div class="line">
              <b>{chore.details.name}</b><Lateness days_overdue={chore.days_overdue}/>
            </div>
            <div
              class="wait room-{chore.details.room.name}"
              style.width="{100 * chore.days_overdue / longest.days_overdue}%"
            ></div>
          </div>
        </li>
      }
    </ol>
  } else {
    <p class="empty">"Nothing is overdue."</p>
  }
}
