// The people who can see a home. Its cleaner invites and removes clients here.
import avatar { Avatar }
import browser
import icons { Icon }
import locale
import router
import widgets/dialog
import widgets/toasts
import ../../src/clients { Client, Household }
import ../../src/homes { HomeSummary }
import ../../src/model/home { Invitation }
import ./layout { Field }

pub view People(home: HomeSummary, household: Household) {
  <ul class="rows people">
    <li>
      <Avatar name={home.cleaner}/>
      <div class="words"><b>{home.cleaner}</b><small class="muted">"Cleaner"</small></div>
    </li>
    for client in household.clients { <ClientRow home={home} client={client}/> }
    for invitation in household.invitations {
      <InvitationRow home_id={home.id} invitation={invitation}/>
    }
  </ul>
  if home.may_manage { <InviteForm home_id={home.id}/> } else { <LeaveButton home={home}/> }
}

view ClientRow(home: HomeSummary, client: Client) {
  <li>
    <Avatar name={client.name}/>
    <div class="words"><b>{client.name}</b><small class="muted">"Client"</small></div>
    if home.may_manage {
      <button
        class="ghost small"
        aria-label="Remove {client.name}"
        on.click={
          detail = "They won't be able to see this home, and any unused links will stop working."
          if await dialog.confirm("Remove {client.name}?", detail, accept: "Remove") {
            await Server.clients.remove(home.id, client.id)
          }
        }
      >
        "Remove"
      </button>
    }
  </li>
}

view InvitationRow(home_id: Text, invitation: Invitation) {
  // A browser doesn't send what follows the # to any server, so the code stays out of access logs.
  fn copy_link() {
    link = "{browser.window.origin}/join/{home_id}#{invitation.code}"
    if await Clipboard.write(link) {
      toasts.show("Copied. Now send it to {invitation.invitee}.", kind: :success)
    } else {
      toasts.show("Copy this link by hand: {link}", duration: 0s)
    }
  }

  <li>
    <span class="avatar"><Icon name={icons.link}/></span>
    <div class="words">
      <b>{invitation.invitee}</b>
      <small class="muted">
        "Invited until {locale.moment_date(invitation.expires_at, :month_and_day)}"
      </small>
    </div>
    <button
      class="small"
      aria-label="Copy link for {invitation.invitee}"
      on.click={await copy_link()}
    >
      "Copy link"
    </button>
    <button
      class="ghost icon small"
      aria-label="Withdraw the link for {invitation.invitee}"
      on.click={await Server.clients.withdraw(home_id, invitation.code)}
    >
      <Icon name={icons.x}/>
    </button>
  </li>
}

view InviteForm(home_id: Text) {
  <form
    class="card"
    on.submit={
      await Server.clients.invite(home_id, form)
      form.reset()
    }
  >
    <Field
      label="Invite a client"
      name="invitee"
      placeholder="Their name"
      required
      autocomplete="off"
    />
    <p class="muted">
      "You get a link to send them by text or email. It works once, within two weeks."
    </p>
    <button>"Make a link"</button>
  </form>
}

view LeaveButton(home: HomeSummary) {
  <div>
    <button
      on.click={
        detail = "You'll need a new link from {home.cleaner} to come back."
        if await dialog.confirm("Leave {home.details.name}?", detail, accept: "Leave") {
          await Server.clients.leave(home.id)
          router.push("/")
        }
      }
    >
      "Leave this home"
    </button>
  </div>
}
