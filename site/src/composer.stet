// The box in which a member writes. It stays while the conversation is paused, so that a message
// that was being typed isn't lost.
import icons { Icon }
import ../../src/messages

// `entry_count` is how many entries the conversation has, as far as this screen knows.
pub view Composer(id: Text, entry_count: Size, is_paused: Bool, on.sent) {
  var has_text = false

  // What `entry_count` was at the first keystroke. The server refuses the message if its second
  // adult has left since then.
  var typed_from: Size? = none

  fn note_typing(text: Str) {
    @has_text = not text.is_empty()
    @typed_from = if @has_text { @typed_from else entry_count } else { none }
  }

  <form
    class="composer"
    key={id}
    on.submit={
      await Server.messages.post(id, @typed_from else entry_count, form) catch refusal {
        // They've now been told, so they can send it again.
        if refusal.code == "second_adult_changed" { @typed_from = none }
        fail refusal
      }
      form.reset()
      note_typing("")
      await on.sent()
    }
  >
    <div>
      <textarea
        name="text"
        rows="1"
        aria-label="Message"
        placeholder={if is_paused { "Paused" } else { "Write a message" }}
        readonly={is_paused}
        required
        on.input={note_typing(value)}
        on.keydown.enter={
          // A touch screen has no Shift+Enter, so there Enter starts a new line.
          if Window.matches_media("(pointer: coarse)") { return }
          event.prevent_default()
          if @has_text and not is_paused { form.submit() }
        }
      ></textarea>
    </div>
    <button class="primary" disabled={is_paused}><Icon name={icons.send_horizontal}/>"Send"</button>
    if is_paused and @has_text {
      <small class="muted">
        "This hasn't been sent. You can send it once the conversation reopens."
      </small>
    }
  </form>
}
