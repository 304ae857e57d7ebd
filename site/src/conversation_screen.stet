// One conversation.
import drafts
import icons { Icon }
import locale
import tab
import widgets/dialog
import ../../share/reading { max_lines }
import ../../src/conversations { Summary }
import ../../src/inbox
import ../../src/membership
import ../../src/messages
import ./add_adult { AddAdultDialog }
import ./composer { Composer }
import ./inbox_screen { Inbox }
import ./members_panel { MembersPanel }
import ./pause_notice { PauseNotice }
import ./timeline { TimelineList }

const page_size = 100

// `shown` is how many entries to show. They're the latest, or else those before entry `until`.
view ConversationScreen(
  id: Text,
  edit shown: Size = page_size,
  edit until: Size? = none,
) at "/conversations/{id}" in Inbox {
  live summary = await Server.conversations.summary(id)
  live timeline = await Server.messages.timeline(id, @shown, @until)
  live first_number = Int(@timeline.lines.first()?.number else 0)
  live end_number = @first_number + @timeline.lines.size

  // Such a reader gets a plainer header and footer, which say nothing of how it stands now.
  live is_cut_off = @summary.my_place is :cut_off
  var jump_count = 0  // Adding to this scrolls to the end.
  var is_adding = false
  var is_listing_members = false

  fn jump_to(end: Size?) {
    @until = end
    @jump_count += 1
  }

  // The screen grows until it's full, and then turns back a page.
  fn show_earlier() {
    if @timeline.lines.size < max_lines {
      @shown = @timeline.lines.size + page_size
    } else {
      jump_to(@first_number)
    }
  }

  fn show_later() {
    end = @end_number + max_lines
    @shown = max_lines
    @until = if end < @timeline.entry_count { end } else { none }
    Window.scroll("messages", 0, 0)
  }

  task mark_seen {
    run while tab.visible and @until is none
    restart on @timeline.entry_count

    // If this is lost, the messages only stay unread, which isn't worth a notice.
    await Server.inbox.mark_seen(id, @timeline.entry_count) catch _ {}
  }

  <title>{@summary.subject}</title>
  <article class="conversation">
    <header>
      <a class="button ghost icon back" href="/" aria-label="All conversations">
        <Icon name={icons.arrow_left}/>
      </a>
      if @is_cut_off {
        <Heading summary={@summary}>
          <p class="standing muted"><Icon name={icons.archive}/>"Off the team"</p>
        </Heading>
      } else {
        <Heading summary={@summary}><OpenOrPaused summary={@summary}/></Heading>
        <button
          class="show-members"
          aria-label="Show members"
          on.click={@is_listing_members = true}
        >
          <Icon name={icons.users}/>"{@summary.members.size}"
        </button>
      }
    </header>
    <div
      id="messages"
      class="scroller"
      follow={@jump_count}
      tabindex="0"
      role="log"
      aria-label="Messages"
    >
      if @summary.my_place is :former and @timeline.entry_count == 0 {
        <p class="empty">"You left this conversation, so its messages are hidden."</p>
      } else if @first_number > 0 {
        <button class="small earlier" on.click={show_earlier()}>"Show earlier messages"</button>
      }
      <TimelineList lines={@timeline.lines}/>
      if @end_number < @timeline.entry_count {
        <button class="small later" on.click={show_later()}>"Show later messages"</button>
      }
    </div>
    if @is_cut_off {
      <footer><drafts.UnsavedDrafts/><GoneNote summary={@summary}/></footer>
    } else {
      <footer>
        <PauseOrWarning summary={@summary} on.add={@is_adding = true}/>
        if @summary.my_place is :member {
          <Composer
            id={id}
            entry_count={@timeline.entry_count}
            is_paused={@summary.pause is not none}
            may_mail={@summary.may_mail}
            on.sent={jump_to(none)}
          />
        } else {
          <drafts.UnsavedDrafts/>
          if @summary.my_place is :former { <GoneNote summary={@summary}/> }
          <JoinBar summary={@summary}/>
        }
      </footer>
      <aside aria-label="Members">
        <MembersPanel summary={@summary} on.add={@is_adding = true}/>
      </aside>
      if @is_listing_members {
        <MembersSheet
          summary={@summary}
          on.add={@is_adding = true}
          on.close={@is_listing_members = false}
        />
      }
    }
  </article>
  if @is_adding and @summary.may_add {
    <AddAdultDialog id={id} is_paused={@summary.pause is not none} on.close={@is_adding = false}/>
  }
}

// `children` says how the conversation stands.
view Heading(summary: Summary, children: view()) {
  <hgroup>
    <h2>{summary.subject}</h2>
    if summary.team is some(team) { <p class="team">{team}</p> }
    children()
  </hgroup>
}

view OpenOrPaused(summary: Summary) {
  live second_adults = summary.members.filter(it => it.is_second_adult).map(it => it.name)

  if summary.pause is none {
    <p class="standing success">
      <Icon name={icons.shield_check}/>
      "{if @second_adults.size == 1 { "Second adult" } else { "Second adults" }}: {locale.list(@second_adults)}"
    </p>
  } else {
    <p class="standing warning"><Icon name={icons.circle_pause}/>"Paused"</p>
  }
}

view PauseOrWarning(summary: Summary, on.add) {
  if summary.pause is some(pause) {
    <PauseNotice summary={summary} pause={pause} on.add={on.add()}/>
  } else if summary.coming_pause is some(coming) {
    <p class="alert warning">
      "The check for {locale.list(coming.names)} expires on {locale.date(coming.last_day)}. This conversation will then pause, unless it's renewed or another adult joins."
    </p>
  }
}

// Takes the panel's place on a screen that's too narrow for it.
view MembersSheet(summary: Summary, on.add, on.close) {
  <dialog.Sheet side={:right} aria-label="Members" on.close={on.close()}>
    <div class="stack">
      <button class="ghost icon end" aria-label="Close" on.click={on.close()}>
        <Icon name={icons.x}/>
      </button>
      <MembersPanel
        summary={summary}
        on.add={
          on.add()
          on.close()
        }
      />
    </div>
  </dialog.Sheet>
}

view GoneNote(summary: Summary) {
  if not summary.my_gone_players.is_empty() { <p class="muted gone">{gone_text(summary)}</p> }
}

fn gone_text(summary: Summary) -> Text {
  gone = summary.my_gone_players
  who = if gone.any(it => it.id == summary.my_id) {
    "You're"
  } else {
    "{locale.list(gone.map(it => it.name))} {if gone.size == 1 { "is" } else { "are" }}"
  }

  "{who} no longer on the team. You can still read what was said until then."
}

// Takes the composer's place for someone who isn't a member.
view JoinBar(summary: Summary) {
  live is_guardian = summary.my_place is :guardian

  <div class="row join-bar">
    <p class="muted">
      if @is_guardian and summary.may_join {
        "You can always read your child's conversations. Join this one to write in it."
      } else if @is_guardian {
        "You can always read your child's conversations. A registrar took you out of this one, so it takes a registrar to allow you back."
      } else if summary.may_join {
        "Only you can put yourself back in this conversation."
      } else {
        "You need a current background check to come back."
      }
    </p>
    if summary.may_join {
      <button class="primary" on.click={await Server.membership.join(summary.id)}>
        if @is_guardian { "Join" } else { "Come back" }
      </button>
    }
  </div>
}
