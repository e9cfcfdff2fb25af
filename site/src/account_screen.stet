// A user's own account.
import locale
import ../../src/account
import ../../src/date_requests
import ./date_request_forms { DateRequestForm }
import ./layout { Field }
import ./shell { Shell }

view AccountScreen() at "/account" in Shell {
  live me = await Server.account.me()
  live request = await Server.date_requests.mine()

  <title>"Your account"</title>
  <h1>"Your account"</h1>
  <div class="columns">
    if @me.stage is some(stage) {
      <div class="card stack">
        <h2>"Your start date is {locale.date(stage.start_date)}"</h2>
        <p class="muted">
          "Only orientation staff can change it. If it's wrong, tell them, and your questions and marks will move with it."
        </p>
        <DateRequestForm label="The right date" sent={@request}/>
      </div>
    }
    <div class="card stack">
      <h2>"Password"</h2>
      <PasswordForm/>
    </div>
  </div>
}

view PasswordForm() {
  var is_changed = false

  <form
    on.submit={
      @is_changed = false
      await Server.account.change_password(form)
      form.reset()
      @is_changed = true
    }
  >
    <Field
      label="Current password"
      name="old_password"
      type="password"
      required
      autocomplete="current-password"
    />
    <Field
      label="New password"
      name="new_password"
      type="password"
      required
      autocomplete="new-password"
    />
    <button>"Change password"</button>
    <p role="status">
      if @is_changed { "Your password has been changed." }
    </p>
  </form>
}
