// The leads' list of accounts. For anyone else the query is refused, and they get the error page.
import avatar { Avatar }
import ../../src/people { Invitation, Person }
import ../../src/roles { Role }
import ./layout { Field, TeamLayout }

table title_of(role: Role) -> Str {
  :worker => "Field worker"
  :lead   => "Study lead"
}

// The invitations that went when a lead was removed from this page.
var withdrawn: List<Invitation> = []

fn note_withdrawn(latest: [Invitation]) {
  @withdrawn.retain(earlier => not latest.any(it => it.email == earlier.email))
  @withdrawn.extend(latest)
}

view PeopleScreen() at "/people" in TeamLayout {
  live everyone = await Server.people.list()
  live unsent = @withdrawn.filter(it => not @everyone.any(person => person.email == it.email))

  <title>"People"</title>
  <h1>"People"</h1>
  if not @unsent.is_empty() { <WithdrawnAlert invitations={@unsent}/> }
  <div class="columns">
    <section class="wide">
      <h2>"The team"</h2>
      <ul class="list">
        for person in @everyone { <PersonRow person={person}/> }
      </ul>
    </section>
    <section><h2>"Invite someone"</h2><InviteForm/></section>
  </div>
}

view WithdrawnAlert(invitations: List<Invitation>) {
  <div class="alert warning withdrawn" role="alert">
    <div class="stack">
      <p>
        <strong>"These invitations were withdrawn, because a lead was disabled or demoted."</strong>
        " Send them again to those who should still join."
      </p>
      <ul>
        for invitation in invitations {
          <li>"{invitation.name} · {title_of(invitation.role)} · {invitation.email}"</li>
        }
      </ul>
    </div>
    <button class="small" on.click={@withdrawn.clear()}>"Dismiss"</button>
  </div>
}

view InviteForm() {
  <form
    on.submit={
      await Server.people.invite(form)
      form.reset()
    }
  >
    <Field label="Their name" name="name" required autocomplete="off"/>
    <Field label="Their email" name="email" type="email" required autocomplete="off"/>
    <label>
      "Their role"
      <select name="role">
        for role in Role.all key role { <option value={role}>{title_of(role)}</option> }
      </select>
    </label>
    <p class="muted">"A lead can demote or disable any other lead, including you."</p>
    <button class="primary">"Invite"</button>
  </form>
}

view PersonRow(person: Person) {
  <li tabindex="-1">
    <Avatar name={person.name}/>
    <div>{person.name}<small>"{title_of(person.role)} · {person.email}"</small></div>
    if person.is_invited { <span class="badge">"Invited"</span> }
    if person.is_disabled { <span class="badge warning">"Disabled"</span> }
    if person.may_change { <PersonButtons person={person}/> }
  </li>
}

view PersonButtons(person: Person) {
  for role in Role.all.filter(it => it != person.role) key role {
    <button
      class="small ghost"
      aria-label="Make {person.email} a {title_of(role).lower_ascii()}"
      on.click={note_withdrawn(await Server.people.set_role(person.id, role))}
    >
      "Make {title_of(role).lower_ascii()}"
    </button>
  }

  verb = if person.is_disabled { "Enable" } else { "Disable" }

  <button
    class="small ghost"
    aria-label="{verb} {person.email}"
    on.click={note_withdrawn(await Server.people.set_disabled(person.id, not person.is_disabled))}
  >
    {verb}
  </button>
  if person.is_invited {
    <button
      class="small ghost"
      aria-label="Delete {person.email}"
      on.click={await Server.people.withdraw(person.id)}
    >
      "Delete"
    </button>
  }
}
