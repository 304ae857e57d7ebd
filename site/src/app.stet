// The page. Each screen is a view with an address, in one of the files that's imported here.
import calls { CallError }
import drafts
import site
import ./layout { Layout }
import ./account_screen
import ./conversation_screen
import ./households_screen
import ./inbox_screen
import ./league_screen
import ./overview_screen
import ./people_screen
import ./person_screens
import ./reset_screens
import ./sign_in { Welcome }
import ./start_screen
import ./team_form_screens
import ./team_list_screen

// Families share devices, so an unsent message doesn't outlast a sign-out.
const config = site.Config { erase_unsent_at_sign_out: true }

// This takes a screen's place if there's no such address, or if a query that the screen awaits is
// refused.
view ErrorPage(error: CallError) at else in Layout {
  // If a session has just ended, the layout is already offering a sign-in.
  if error.kind is :signed_out and not Server.session_ended {
    <Welcome/>
  } else {
    <main class="flow narrow">
      <h1>{error.message}</h1>
      <p><a href="/">"Back to your conversations"</a></p>
      <drafts.UnsavedDrafts/>
    </main>
  }
}
