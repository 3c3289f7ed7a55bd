// A user's own account.
import editing { Draft }
import widgets/toasts
import ../../src/account
import ./layout { Field }
import ./shell { Shell }

view AccountScreen() at "/account" in Shell {
  live name = await Server.account.my_name()
  live is_mail_on = await Server.account.mail_switch()
  var draft = Draft.of(@name)

  <title>"Your account"</title>
  <h1 class="reading">"Your account"</h1>
  <form
    class="card"
    edits={edit @draft}
    key={1}
    on.submit={
      await Server.account.rename(form)
      toasts.show("Your name has been changed.")
    }
  >
    <Field label="The name on your posts" value={edit @draft} required autocomplete="nickname"/>
    <footer><button>"Change name"</button></footer>
  </form>
  <MailSwitch is_saved_on={@is_mail_on}/>
  <PasswordForm/>
}

view MailSwitch(is_saved_on: Bool) {
  live is_on = Server.account.set_mail_switch.pending.last()?.args.is_on else is_saved_on

  <div class="card stack">
    <label>
      <input
        type="checkbox"
        role="switch"
        checked={@is_on}
        on.change={Server.account.set_mail_switch(checked)}
      />
      "Email me about moderation"
    </label>
    <small class="muted">"Links to choose a password are sent either way."</small>
  </div>
}

view PasswordForm() {
  var is_changed = false

  <form
    class="card"
    on.submit={
      @is_changed = false
      await Server.account.change_password(form)
      form.reset()
      @is_changed = true
    }
  >
    <Field
      label="Current password"
      name="old_password"
      type="password"
      required
      autocomplete="current-password"
    />
    <Field
      label="New password"
      name="new_password"
      type="password"
      required
      autocomplete="new-password"
    />
    <footer><button>"Change password"</button></footer>
    <p role="status">
      if @is_changed { "Your password has been changed." }
    </p>
  </form>
}
