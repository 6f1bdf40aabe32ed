// A user's own account.
import ../../src/account
import ./layout { Field, Layout }
import ./sign_in { SignInForm }

view AccountScreen() at "/account" in Layout {
  live viewer = await Server.account.viewer()

  <title>"Your account"</title>
  if @viewer is some(member) {
    <div class="stack sign-in">
      <header class="row">
        <hgroup><h1>"Your account"</h1><p>"{member.name} ({member.role.name})"</p></hgroup>
        <button class="end" on.click={Server.sign_out("/")}>"Sign out"</button>
      </header>
      <PasswordForm/>
    </div>
  } else {
    <SignInForm/>
  }
}

view PasswordForm() {
  var is_changed = false

  <form
    class="card"
    on.submit={
      @is_changed = false
      await Server.account.change_password(form)
      form.reset()
      @is_changed = true
    }
  >
    <Field
      label="Current password"
      name="old_password"
      type="password"
      required
      autocomplete="current-password"
    />
    <Field
      label="New password"
      name="new_password"
      type="password"
      required
      autocomplete="new-password"
    />
    <button class="primary">"Change password"</button>
    <p role="status">
      if @is_changed { "Your password has been changed." }
    </p>
  </form>
}
