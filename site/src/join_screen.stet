// Where an invitation leads. Its link is /join/HOME#CODE.
import icons { Icon }
import router
import ../../src/clients
import ./layout { Shell }

view JoinScreen(home_id: Text) at "/join/{home_id}" in Shell {
  live code = router.fragment()
  live answer = Server.clients.greeting(home_id, @code)

  <title>"Your invitation"</title>

  greeting = @answer else return

  <div class="empty">
    <Icon name={icons.mail_open}/>
    if greeting is some(from) {
      <h1>"{from.cleaner} has invited you to {from.home_name}"</h1>
      <p>"See what's planned for each visit, and pin the chores that matter most to you."</p>
      <button
        class="primary"
        on.click={
          await Server.clients.accept(home_id, @code)
          router.replace("/homes/{home_id}/visit")
        }
      >
        "Accept"
      </button>
    } else {
      <h1>"This link no longer works"</h1>
      <p>
        "If you've already used it, the home is in your list. If not, ask your cleaner for a new one."
      </p>
      <a class="button" href="/">"Go to your homes"</a>
    }
  </div>
}
