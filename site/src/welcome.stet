// What a visitor sees: what the app is for, beside the form to sign in.
import icons { Icon }
import router
import ./sign_in { SignInForm }

pub view Welcome() {
  <main class="welcome">
    <div class="pitch">
      <p class="eyebrow">"For house cleaners and their clients"</p>
      <h1>"Three Hours of Cleaning"</h1>
      <p class="lead">
        "There's never time for everything. Each visit is filled with the chores that are most overdue, and a special request shows what it will push out."
      </p>
      <div class="example" aria-hidden="true">
        <span class="room-kitchen" style.width="25%"><Icon name={icons.pin}/>"Oven"</span>
        <span class="room-bathroom" style.width="20%">"Shower"</span>
        <span class="room-whole_home" style.width="25%">"Floors"</span>
        <span class="room-bedroom" style.width="15%">"Beds"</span>
        <span class="room-living" style.width="15%">"Dust"</span>
      </div>
      <p class="muted">"Pin the oven, and the ironing waits for next time."</p>
    </div>
    <div class="stack">
      if router.segments().first() == "join" {
        <p class="alert primary sign-in">"To see your invitation, sign in or create an account."</p>
      }
      <SignInForm/>
    </div>
  </main>
}
