// The list of conversations, which stays beside the one that's open.
import icons { Icon }
import locale
import router
import text_search
import widgets/relative_time { RelativeTime }
import ../../share/reading { max_unread }
import ../../share/roster { Kind }
import ../../src/account
import ../../src/inbox { Listed }
import ./layout { Shell }

pub view Inbox(children: view()) in Shell {
  live me = await Server.account.me()
  live conversations = await Server.inbox.list()
  live open_id = Text(router.segments().get(1) else "")
  var search = ""
  live shown = @conversations.filter(
    it => text_search.contains("{it.subject} {it.team else ""} {it.players.join(" ")}", @search)
  )

  <main class="inbox" class.has-open={not @open_id.is_empty()}>
    <section class="listing" aria-label="Your conversations">
      <header>
        <h1>"Conversations"</h1>
        if @me.kind is :coach {
          <a class="button primary small" href="/conversations/new" aria-label="New conversation">
            <Icon name={icons.plus}/>"New"
          </a>
        }
      </header>
      if @conversations.is_empty() {
        <p class="empty">"You have no conversations yet."</p>
      } else {
        <input
          type="search"
          aria-label="Search conversations"
          placeholder="Search by subject, team or player"
          value={edit @search}
        />
        if @shown.is_empty() { <p class="empty">"No conversation matches."</p> }
      }
      <ul>
        for listed in @shown {
          <InboxRow listed={listed} is_open={listed.id == @open_id}/>
        }
      </ul>
    </section>
    <div class="pane">children()</div>
  </main>
}

view InboxRow(listed: Listed, is_open: Bool) {
  <li>
    <a href="/conversations/{listed.id}" aria-current={if is_open { "page" }}>
      <span class="line">
        <strong class="subject">{listed.subject}</strong>
        <RelativeTime at={listed.last_at} is_past={true}/>
      </span>
      <span class="line">
        <span class="players">{listed.team else locale.list(listed.players)}</span>
        if listed.place is :guardian { <span class="badge">"Reading"</span> }
        if listed.place is :former { <span class="badge">"You left"</span> }
        if listed.place is :cut_off { <span class="badge">"Off the team"</span> }
        if listed.is_paused { <span class="badge warning">"Paused"</span> }
        if listed.unread_count > 0 {
          <span class="unread">
            {unread_text(listed.unread_count)} <span class="sr-only">" unread"</span>
          </span>
        }
      </span>
      if not listed.preview.is_empty() { <span class="preview">{listed.preview}</span> }
    </a>
  </li>
}

fn unread_text(count: Int) -> Text {
  if count > max_unread { "{max_unread}+" } else { "{count}" }
}

view NothingOpen() at "/" in Inbox {
  live me = await Server.account.me()

  <title>"Conversations"</title>
  <div class="intro">
    <Icon name={icons.shield_check}/>
    <h2>"Always a second adult"</h2>
    <p>{introduction(@me.kind)}</p>
    if @me.is_registrar {
      <a class="button" href="/overview">"Go to the registrar's overview"</a>
    }
  </div>
}

table introduction(kind: Kind) -> Str {
  :player => "When a coach writes to you, it shows up here. Another adult is always in the conversation, and your guardians can read it too."
  :adult  => "Here are the conversations that you've been added to, and any that your children are in. You can leave one at any time."
  :coach  => "Each conversation with a player needs a second adult, who has a current background check and doesn't live with you."
}
