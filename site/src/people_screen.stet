// The kiln master's list of accounts. Anyone else is refused the query, and gets the error page.
import avatar { Avatar }
import icons { Icon }
import widgets/menus
import widgets/toasts
import ../../src/people { Invitee, Person }
import ../../src/roles { Role }
import ./layout { Field, Shell }

table role_title(role: Role) -> Str {
  :newcomer => "Newcomer"
  :stoker   => "Stoker"
  :master   => "Kiln master"
}

view PeopleScreen() at "/people" in Shell {
  live everyone = await Server.people.list()

  <title>"People"</title>
  <h1>"People"</h1>
  <div class="columns">
    <section class="wide">
      <h2>"Accounts"</h2>
      <ul class="list">
        for person in @everyone.sorted_by(it => it.role is not :newcomer or it.is_disabled) {
          <PersonRow person={person}/>
        }
      </ul>
    </section>
    <section>
      <h2>"Invite someone"</h2>
      <InvitationForm/>
    </section>
  </div>
}

view InvitationForm() {
  <form
    on.submit={
      await Server.people.invite(form)
      form.reset()
    }
  >
    <Field label="Their name" name="name" required autocomplete="off"/>
    <Field label="Their email" name="email" type="email" required autocomplete="off"/>
    <label>
      "Their role"
      <select name="role">
        for role in [Role.stoker, Role.master] key role {
          <option value={role}>{role_title(role)}</option>
        }
      </select>
    </label>
    <p class="muted">"A kiln master can demote or disable any other, including you."</p>
    <button class="primary">"Invite"</button>
  </form>
}

view PersonRow(person: Person) {
  <li tabindex="-1">
    <Avatar name={person.name}/>
    <div>
      {person.name}
      <small>
        "{role_title(person.role)} · {person.email}"
        if person.is_invited { " · invited" }
        if person.is_disabled { " · disabled" }
      </small>
    </div>
    if person.role is :newcomer and not person.is_disabled {
      <button
        class="primary small"
        aria-label="Let {person.email} in"
        on.click={await Server.people.let_in(person.id)}
      >
        "Let in"
      </button>
    }
    if person.may_change { <PersonMenu person={person}/> }
  </li>
}

// This stays until it's dismissed, since the master may want to undo it.
fn tell_of(demoted: [Invitee]) {
  if demoted.is_empty() { return }
  sentences = demoted.map(it => "{it.name}'s invitation ({it.email}) is now as a stoker.")
  toasts.show(sentences.join(" "), kind: :warning, duration: 0s)
}

view PersonMenu(person: Person) {
  fn set_role(role: Role) { tell_of(await Server.people.set_role(person.id, role)) }

  fn set_disabled(is_disabled: Bool) {
    tell_of(await Server.people.set_disabled(person.id, is_disabled))
  }

  <menus.Menu class="ghost icon" aria-label="Change {person.email}">
    view label() { <Icon name={icons.ellipsis}/> }
    for role in Role.all.filter(it => it != person.role) key role {
      <menus.MenuItem on.click={await set_role(role)}>
        "Make {role_title(role).lower_ascii()}"
      </menus.MenuItem>
    }
    <menus.MenuItem on.click={await set_disabled(not person.is_disabled)}>
      if person.is_disabled { "Enable" } else { "Disable" }
    </menus.MenuItem>
    if person.is_invited {
      <menus.MenuItem on.click={await Server.people.withdraw(person.id)}>
        "Withdraw the invitation"
      </menus.MenuItem>
    }
  </menus.Menu>
}
