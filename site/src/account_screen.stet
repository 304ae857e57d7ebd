// Someone's own record and password.
import locale
import ../../src/account { Me, Record }
import ./check_badge { CheckBadge }
import ./layout { Field, Shell }

view AccountScreen() at "/account" in Shell {
  live me = await Server.account.me()
  live record = await Server.account.record()

  <title>"Your account"</title>
  <main class="flow narrow">
    <header>
      <hgroup><h1>{@me.name}</h1><p>{@me.kind.label}</p></hgroup>
      <button on.click={Server.sign_out("/")}>"Sign out"</button>
    </header>
    <RecordCard me={@me} record={@record}/>
    <PasswordForm/>
  </main>
}

view RecordCard(me: Me, record: Record) {
  <section class="card stack">
    <h2>"Your record"</h2>
    <ul class="list record">
      <li><div>"Household"</div><span>{record.household}</span></li>
      if me.kind is :player {
        <li>
          <div>"Guardians" <small>{reading_text(record.absent_guardians)}</small></div>
          <span>
            if record.guardians.is_empty() {
              "None recorded"
            } else {
              {locale.list(record.guardians)}
            }
          </span>
        </li>
      } else {
        <li>
          <div>"Background check"</div>
          <CheckBadge expires={record.check_expires} today={record.today}/>
        </li>
      }
      if not record.children.is_empty() {
        <li><div>"Guardian of"</div><span>{locale.list(record.children)}</span></li>
      }
    </ul>
    <p class="muted">"If any of this is wrong, tell a registrar."</p>
  </section>
}

fn reading_text(absent_guardians: [Text]) -> Text {
  if absent_guardians.is_empty() { return "They can read all of your conversations." }
  "Those who can sign in can read all of your conversations. {locale.list(absent_guardians)} can't sign in."
}

view PasswordForm() {
  var is_changed = false

  <form
    class="card"
    on.submit={
      @is_changed = false
      await Server.account.change_password(form)
      form.reset()
      @is_changed = true
    }
  >
    <h2>"Password"</h2>
    <Field
      label="Current password"
      name="old_password"
      type="password"
      required
      autocomplete="current-password"
    />
    <Field
      label="New password"
      name="new_password"
      type="password"
      required
      autocomplete="new-password"
    />
    <footer>
      <p role="status">
        if @is_changed { "Your password has been changed." }
      </p>
      <button class="primary">"Change password"</button>
    </footer>
  </form>
}
