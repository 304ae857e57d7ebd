// The box in which a member writes. It stays while the conversation is paused, so that a message
// that was being typed isn't lost.
import drafts
import editing { Draft }
import icons { Icon }
import ../../share/writing { MessageText }
import ../../src/messages

// `typed_from` is how many entries there were at the first keystroke. The server refuses the
// message if its second adult has left since then, so the two are kept on the device together.
data Unsent { text: MessageText, typed_from: Size? = none, is_mailed: Bool = false }

// Whether there's a message to go on editing during a pause. `has_draft` is about the whole device,
// and the other two are about this tab's form.
table is_begun(has_draft: Bool, has_text: Bool, is_ticked: Bool) -> Bool {
  false | _     | _     => false
  true  | true  | _     => true

  // A tick is kept as a draft too, but isn't a message.
  true  | false | true  => false

  // The draft is another tab's, or is about to be put back, which a read-only box would prevent.
  true  | false | false => true
}

// `entry_count` is how many entries the conversation has, as far as this screen knows.
pub view Composer(id: Text, entry_count: Size, is_paused: Bool, may_mail: Bool, on.sent) {
  var draft = Draft<Unsent>.blank()
  live has_text = not @draft.text.text().is_empty()
  live is_ticked = @draft.is_mailed.value() == true
  live takes_typing = not is_paused or is_begun(drafts.exists("message"), @has_text, @is_ticked)

  fn note_typing(text: Str) {
    if text.is_empty() {
      @draft.typed_from.set(none)
    } else if not @draft.typed_from.is_on() {
      @draft.typed_from.set(entry_count)
    }
  }

  // If it isn't known when the text was begun, it's refused once, and not waved through.
  fn send(unsent: Unsent) {
    is_mailed = unsent.is_mailed and may_mail  // Someone who has lost the box can't untick it.
    await Server.messages.post(id, unsent.typed_from else 0, unsent.text, is_mailed) catch refusal {
      // They've now been told, so only an adult who leaves after this stops it again.
      if refusal.code == "second_adult_changed" {
        @draft.typed_from.set((await Server.messages.timeline(id, 0)).entry_count)
      }

      fail refusal
    }
  }

  <form
    class="composer"
    edits={edit @draft}
    key={id}
    on.submit={
      await send(form)
      form.reset()
      await on.sent()
    }
  >
    <div>
      <textarea
        value={edit @draft.text}
        rows="1"
        aria-label="Message"
        placeholder={if is_paused { "Paused" } else { "Write a message" }}
        readonly={not @takes_typing}
        required
        on.input={note_typing(value)}
        on.keydown.enter={
          // A touch screen has no Shift+Enter, so there Enter starts a new line.
          if Window.matches_media("(pointer: coarse)") { return }
          event.prevent_default()
          if @has_text and not is_paused { form.submit() }
        }
      ></textarea>
    </div>
    <div class="sending">
      if may_mail {
        <label><input type="checkbox" checked={edit @draft.is_mailed}/>"Also send by email"</label>
      }
      <button class="primary" disabled={is_paused}>
        <Icon name={icons.send_horizontal}/>"Send"
      </button>
    </div>
    if is_paused and @has_text {
      <small class="muted">
        "This hasn't been sent. You can send it once the conversation reopens."
      </small>
    }
    <drafts.Autosave name="message"/>
  </form>
}
