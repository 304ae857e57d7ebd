// One conversation.
import icons { Icon }
import locale
import ../../src/conversations { Summary }
import ../../src/messages
import ./composer { Composer }
import ./inbox { Inbox }
import ./timeline { TimelineList }

const page_size = 100

// `shown` is how many of the latest entries to show.
view ConversationScreen(id: Text, edit shown: Size = page_size) at "/conversations/{id}" in Inbox {
  live summary = await Server.conversations.summary(id)
  live timeline = await Server.messages.timeline(id, @shown)
  var sent_count = 0

  <title>{@summary.subject}</title>
  <article class="conversation">
    <Heading summary={@summary}/>
    <div class="scroller" follow={@sent_count} tabindex="0" role="log" aria-label="Messages">
      if @timeline.lines.size < @timeline.entry_count {
        <button class="small earlier" on.click={@shown = @timeline.lines.size + page_size}>
          "Show earlier messages"
        </button>
      }
      <TimelineList lines={@timeline.lines}/>
    </div>
    <footer>
      if @summary.my_place is :member {
        <Composer id={id} is_paused={@summary.pause is not none} on.sent={@sent_count += 1}/>
      }
    </footer>
  </article>
}

view Heading(summary: Summary) {
  live second_adults = summary.members.filter(it => it.is_second_adult).map(it => it.name)

  <header>
    <a class="button ghost icon back" href="/" aria-label="All conversations">
      <Icon name={icons.arrow_left}/>
    </a>
    <hgroup>
      <h2>{summary.subject}</h2>
      if summary.pause is none {
        <p class="standing success">
          <Icon name={icons.shield_check}/>
          "{if @second_adults.size == 1 { "Second adult" } else { "Second adults" }}: {locale.list(@second_adults)}"
        </p>
      } else {
        <p class="standing warning"><Icon name={icons.circle_pause}/>"Paused"</p>
      }
    </hgroup>
  </header>
}
