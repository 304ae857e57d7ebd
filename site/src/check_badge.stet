import locale
import time { Date }
import ../../share/roster

// How someone's background check stands.
pub view CheckBadge(expires: Date?, today: Date) {
  match expires {
    none => <span class="badge">"No check"</span>
    some(day) if not roster.is_current(day, today) => <span class="badge danger">
      "Expired {locale.date(day)}"
    </span>
    some(day) if roster.is_soon(day, today) => <span class="badge warning">
      "Expires {locale.date(day)}"
    </span>
    some(day) => <span class="badge success">"Current to {locale.date(day)}"</span>
  }
}
