// What a registrar can do to someone else's account.
import router
import widgets/dialog
import widgets/toasts
import ../../src/logins
import ../../src/people { Listed }

pub view LoginControls(person: Listed) {
  live name = person.details.name

  fn invite_again() {
    await Server.logins.invite_again(person.id)
    toasts.show("A new link is on its way to {person.email}.", kind: :success)
  }

  fn withdraw() {
    if not await dialog.confirm(
      "Take {@name} off the roster?",
      accept: "Withdraw",
      is_destructive: true,
    ) {
      return
    }

    await Server.logins.withdraw(person.id)
    router.push("/people")
  }

  fn disable() {
    detail = "They'll be signed out, and any conversation that depends on them will pause."
    if await dialog.confirm("Disable {@name}?", detail, accept: "Disable", is_destructive: true) {
      await Server.logins.set_disabled(person.id, true)
    }
  }

  fn promote() {
    detail = "They'll be able to change the roster, and to demote or disable you."
    if await dialog.confirm("Make {@name} a registrar?", detail, accept: "Make registrar") {
      await Server.logins.set_role(person.id, :registrar)
    }
  }

  <section class="card stack">
    <h2>"Account"</h2>
    <p class="muted">
      match person.standing {
        :invited => "They haven't accepted their invitation yet."
        :active => if person.is_registrar {
          "They can sign in, and are a registrar."
        } else {
          "They can sign in."
        }
        :disabled => "They've been disabled, and can't sign in."
      }
    </p>
    <div class="row">
      if person.standing is :invited {
        <button on.click={await invite_again()}>"Send a new link"</button>
        <button on.click={await withdraw()}>"Withdraw the invitation"</button>
      }
      if person.is_registrar {
        <button on.click={await Server.logins.set_role(person.id, :member)}>
          "Remove as registrar"
        </button>
      } else if person.standing.can_sign_in() and person.details.kind is not :player {
        <button on.click={await promote()}>"Make a registrar"</button>
      }
      if person.standing is :disabled {
        <button on.click={await Server.logins.set_disabled(person.id, false)}>
          "Enable the account"
        </button>
      } else {
        <button on.click={await disable()}>"Disable the account"</button>
      }
    </div>
  </section>
}
