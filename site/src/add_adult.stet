// The dialog in which a member brings another adult into a conversation.
import avatar { Avatar }
import text_search
import widgets/dialog
import ../../src/candidates { Candidate }
import ../../src/membership
import ./words

pub view AddAdultDialog(id: Text, is_paused: Bool, on.close) {
  live addable = Server.membership.addable(id)
  var search = ""

  fn add(adult: Candidate) {
    await Server.membership.add(id, adult.id)
    await on.close()
  }

  <dialog.Dialog aria-label="Add an adult" on.close={on.close()}>
    <div class="stack">
      <hgroup>
        <h2>"Add an adult"</h2>
        <p>"They'll be able to read everything that's been said."</p>
      </hgroup>
      <input type="search" aria-label="Search adults" placeholder="Search" value={edit @search}/>
      if @addable is some(addable) {
        shown = addable
          .filter(it => text_search.contains(it.name, @search))
          .sorted_by(it => not it.would_open)
        if shown.is_empty() {
          <p class="empty">"There's nobody to add. The registrar can record more checks."</p>
        }
        <ul class="list choices">
          for adult in shown {
            <ChoiceRow adult={adult} is_paused={is_paused} on.add={await add(adult)}/>
          }
        </ul>
      }
      <button class="end" on.click={on.close()}>"Close"</button>
    </div>
  </dialog.Dialog>
}

view ChoiceRow(adult: Candidate, is_paused: Bool, on.add) {
  <li>
    <div class="person">
      <Avatar name={adult.name}/>
      <div>{adult.name} <small>{words.candidate_role(adult)}</small></div>
    </div>
    if is_paused and adult.would_open {
      <span class="badge success">"Would reopen it"</span>
    } else if not is_paused and not adult.would_open {
      <span class="badge warning">"Would pause it"</span>
    } else if adult.shortfall is some(shortfall) {
      <span class="badge">{words.shortfall_text(shortfall)}</span>
    }
    <button class="small" aria-label="Add {adult.name}" on.click={await on.add()}>"Add"</button>
  </li>
}
