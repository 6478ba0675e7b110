// What the time bar crosses out.
import test_tabs { BrowserTab, css, open_blank_tab }
import server/scenarios { becomes_true, wait }
import ./account { sign_in_by_form }
import ./main { play }
import ./model/chore { march }
import ./scene { TestHome, elm_road }

with scenarios

fn in_bar(tab: BrowserTab) -> List<Text> { tab.texts(css(".stretch .name")) }

fn crossed_out(tab: BrowserTab) -> List<Text> { tab.texts(css(".at-risk .name")) }

fn open_on_touch_screen(home: TestHome) -> BrowserTab {
  tab = open_blank_tab()
  tab.add_touch_screen()
  tab.visit("/homes/{home.id}/visit")
  sign_in_by_form(tab, "rosa", "a-password")
  tab
}

test "a tap on Pin leaves nothing crossed out, in this visit or the next" with test_tabs {
  play(() => {
    tab = open_on_touch_screen(elm_road().with_basics().booked())
    for target in ["Pin Oven", "Unpin Oven"] { tab.tap(target) }
    expect in_bar(tab) == ["Vacuum", "Toilet", "Bath", "Mop"] and crossed_out(tab).is_empty()

    for target in ["Pin Oven", "Start visit", "Oven", "Finish visit", "Finish"] { tab.tap(target) }
    expect tab.is_visible("Monday, Mar 8")
    expect in_bar(tab) == ["Vacuum", "Toilet", "Bath", "Mop"] and crossed_out(tab).is_empty()
  })
}

test "a chore is only crossed out while the focus or the mouse is on its rival" with test_tabs {
  play(() => {
    home = elm_road().with_basics().booked()
    tab = home.open(home.cleaner, "visit")
    for target in ["Pin Oven", "Unpin Oven", "Set aside Vacuum"] { tab.press_in(target, "enter") }
    expect in_bar(tab) == ["Toilet", "Bath", "Mop", "Dust"] and crossed_out(tab).is_empty()
    tab.press_in("Put back Vacuum", "enter")

    tab.focus("Pin Oven")
    expect crossed_out(tab) == ["Mop"]
    tab.focus("Start visit")
    expect crossed_out(tab).is_empty()
    tab.hover(css(".left-out b", text: "Oven"))
    expect crossed_out(tab) == ["Mop"]
    tab.hover(css("h1"))
    expect crossed_out(tab).is_empty()
  })
}

test "when the mouse leaves, the focus counts again, until its button is disabled" with test_tabs {
  play(() => {
    home = elm_road().booked()
    tab = home.open(home.cleaner, "visit")
    tab.focus("Pin Windows")
    tab.hover("Pin Oven")
    expect crossed_out(tab) == ["Dust", "Beds"]
    tab.hover(css("h1"))
    expect crossed_out(tab) == ["Bath", "Mop", "Beds"]

    home.cleaner.send(home.pin("Oven"))
    expect becomes_true(10s, () => tab.is_disabled("Pin Windows"))
    home.cleaner.send(home.unpin("Oven"))
    expect becomes_true(10s, () => tab.is_enabled("Pin Windows"))
    expect not tab.is_focused("Pin Windows") and crossed_out(tab).is_empty()
  })
}

// Pinning Oven and Beds leaves no room for Bath, whose button is then disabled.
table Job | title: Str {
  oven    | "Oven"
  beds    | "Beds"
  bath    | "Bath"
  vacuum  | "Vacuum"
}

type Step =
  | point(Job)
  | point_away
  | press_by_pointer(Job)
  | focus(Job)
  | focus_away
  | press_by_key(Job)
  | press_elsewhere(Job)
  | start_and_undo
  | start_and_finish

test "whatever anyone does, the bar crosses out just the cost of a chore that someone is on" (
  has_mouse: Bool,
  steps: [Step; 12],
) with test_tabs {
  set_time_limit(5m)
  check_steps(has_mouse, steps)
}

test "a tapped pin that's carried, and then unpinned, leaves nothing crossed out" with test_tabs {
  check_steps(false, [
    :press_elsewhere(:bath), :press_by_pointer(:oven), :start_and_finish, :press_by_key(:oven),
  ])
}

fn check_steps(has_mouse: Bool, steps: [Step]) {
  play(() => {
    home = elm_road().with_basics().booked()
    tab = if has_mouse { home.open(home.cleaner, "visit") } else { open_on_touch_screen(home) }
    for step in steps {
      take_step(home, tab, has_mouse, step)

      // The browser says where they are. It leaves `:hover` on whatever a finger last touched.
      pointed = if has_mouse { tab.texts(css(".left-out li:hover b")) } else { [] }
      under = pointed + tab.texts(css(".left-out li:has(:focus:enabled) b"))
      costs = home.visit().left_out
        .filter(it => under.has(it.chore.details.name))
        .map(it => it.pushes_out)
      expect if under.is_empty() {
        crossed_out(tab).is_empty()
      } else {
        costs.has(crossed_out(tab))
      }
    }
  })
}

fn take_step(home: TestHome, tab: BrowserTab, has_mouse: Bool, step: Step) {
  match step {
    :point(job) => point(tab, has_mouse, css(".rows b", text: job.title))
    :point_away => point(tab, has_mouse, css("h1"))
    :focus_away => tab.focus("All homes")
    :press_by_pointer(job) | :focus(job) | :press_by_key(job) if tab.is_disabled(button(job)) => {}
    :press_by_pointer(job) => if has_mouse { tab.click(button(job)) } else { tab.tap(button(job)) }
    :focus(job) => tab.focus(button(job))
    :press_by_key(job) => tab.press_in(button(job), "enter")
    :press_elsewhere(job) => {
      call = match tab.texts(button(job))[0] {
        "Pin" => home.pin(job.title)
        "Unpin" => home.unpin(job.title)
        "Set aside" => home.set_aside(job.title)
        else => home.put_back(job.title)
      }

      _ = home.cleaner.post_call(call)
    }
    :start_and_undo => {
      home.start_and_tick([])
      wait(1s)
      home.undo_start()
    }
    // A home can only have five visits in a day.
    :start_and_finish if home.visit().booking.day == march(29) => {}
    :start_and_finish => {
      home.start_and_tick([])
      home.cleaner.send(home.finish())
    }
  }

  wait(1s)
}

fn point(tab: BrowserTab, has_mouse: Bool, target: Str) {
  if has_mouse { tab.hover(target) } else { tab.tap(target) }
}

fn button(job: Job) -> Text { css(`.rows button[aria-label$="` + job.title + `"]`) }
