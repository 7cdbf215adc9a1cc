// A user's own account.
import editing { Draft }
import widgets/toasts
import ../../src/account
import ../../src/wake_up { Notice }
import ../../src/waking { Waking }
import ./layout { Field, Shell }

view AccountScreen() at "/account" in Shell {
  live me = await Server.account.me()
  live my_waking = await Server.waking.mine()

  <title>"Your account"</title>
  <h1>"Your account"</h1>
  <div class="columns">
    <section><h2>"Waking you"</h2><WakingForm saved={@my_waking}/></section>
    <section><h2>"Name"</h2><NameForm name={@me.name}/></section>
    <section><h2>"Password"</h2><PasswordForm/></section>
  </div>
}

view WakingForm(saved: Waking) {
  var draft = Draft.of(saved)

  <form
    edits={edit @draft}
    key={1}
    on.submit={
      await Server.waking.update(form)
      toasts.show("That has been saved.", kind: :success)
    }
  >
    <label>
      "Email me"
      <select aria-label="Email me" value={edit @draft.notice}>
        for notice in Notice.all key notice { <option value={notice.name}>{notice.label}</option> }
      </select>
      <small>
        "We write when your crew's turn is near, or a relief is overdue. Let your phone sound for that mail."
      </small>
    </label>
    <label>
      "Your phone"
      <input aria-label="Your phone" type="tel" autocomplete="tel" value={edit @draft.phone}/>
      <small>"Only the kiln masters see this, so that they can ring if you sleep on."</small>
    </label>
    <footer><button aria-label="Save how to wake me">"Save"</button></footer>
  </form>
}

view NameForm(name: account.UserName) {
  var draft = Draft.of(name)

  <form
    edits={edit @draft}
    key={1}
    on.submit={
      await Server.account.rename(form)
      toasts.show("Your name has been saved.", kind: :success)
    }
  >
    <Field label="Your name" value={edit @draft} required autocomplete="name"/>
    <footer><button>"Save name"</button></footer>
  </form>
}

view PasswordForm() {
  var is_changed = false

  <form
    on.submit={
      @is_changed = false
      await Server.account.change_password(form)
      form.reset()
      @is_changed = true
    }
  >
    <Field
      label="Current password"
      name="old_password"
      type="password"
      required
      autocomplete="current-password"
    />
    <Field
      label="New password"
      name="new_password"
      type="password"
      required
      autocomplete="new-password"
    />
    <footer><button>"Change password"</button></footer>
    <p role="status">
      if @is_changed { "Your password has been changed." }
    </p>
  </form>
}
