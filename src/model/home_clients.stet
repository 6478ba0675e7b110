// How someone becomes one of a home's clients.
part of home

const max_clients = 10
const invitation_lifetime = 24h * 14

pub type Invitee = Text
  where not it.is_blank() and it.char_count() <= 60, "Say who it's for, in up to 60 characters."

// Whoever has the code can use it. `invitee` only reminds the cleaner who they sent it to.
pub data Invitation { key code: Text, invitee: Invitee, expires_at: Moment }

pub fn Home.invite(edit self, code: Str, invitee: Invitee, now: Moment) {
  @invitations.retain(it => now < it.expires_at)
  if @client_ids.size + @invitations.size >= max_clients {
    fail calls.invalid("A home can have up to {max_clients} clients, counting invitations.")
  }

  @invitations.push(Invitation { code, invitee, expires_at: now + invitation_lifetime })
}

pub fn Home.is_invited(self, code: Str, now: Moment) -> Bool {
  @invitations.any(it => it.code == code and now < it.expires_at)
}

pub fn Home.admit(edit self, user_id: Str, code: Str) {
  // A cleaner who tries their own link mustn't use it up.
  if @role_of(user_id) is not none { return }
  @invitations.retain(it => it.code != code)
  @client_ids.push(user_id)
}
