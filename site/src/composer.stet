// The box in which a member writes. It stays while the conversation is paused, so that a message
// that was being typed isn't lost.
import icons { Icon }
import ../../src/messages

pub view Composer(id: Text, is_paused: Bool, on.sent) {
  <form
    class="composer"
    key={id}
    on.submit={
      await Server.messages.post(id, form)
      form.reset()
      await on.sent()
    }
  >
    <div>
      <textarea
        name="text"
        rows="1"
        aria-label="Message"
        placeholder={if is_paused { "Paused" } else { "Write a message" }}
        readonly={is_paused}
        required
      ></textarea>
    </div>
    <button class="primary" disabled={is_paused}><Icon name={icons.send_horizontal}/>"Send"</button>
  </form>
}
