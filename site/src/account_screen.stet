// A user's own account.
import editing { Draft }
import widgets/toasts
import ../../src/account
import ./forms { Field }
import ./layout { Heading, Shell }

view AccountScreen() at "/account" in Shell {
  live name = await Server.account.my_name()
  var draft = Draft.of(@name)
  var is_changed = false

  <Heading title="Your account" detail="The team sees your name beside what you record."/>
  <form
    class="card short"
    edits={edit @draft}
    key="name"
    on.submit={
      await Server.account.rename(form)
      toasts.show("Your name has been changed.", kind: :success)
    }
  >
    <Field label="Your name" value={edit @draft} required autocomplete="name"/>
    <footer><button>"Change name"</button></footer>
  </form>
  <form
    class="card short"
    on.submit={
      @is_changed = false
      await Server.account.change_password(form)
      form.reset()
      @is_changed = true
    }
  >
    <Field
      label="Current password"
      name="old_password"
      type="password"
      required
      autocomplete="current-password"
    />
    <Field
      label="New password"
      name="new_password"
      type="password"
      required
      autocomplete="new-password"
    />
    <footer><button>"Change password"</button></footer>
    <p role="status">
      if @is_changed { "Your password has been changed." }
    </p>
  </form>
}
