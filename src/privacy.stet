// Proves that a subject makes no difference to what a registrar is shown. Nothing calls this code.
import time { Date }
import ../share/writing { Subject }
import ./oversight
import ./state { Conversation, State }

pub fn overview_hides_subject(
  edit db: State,
  asked_id: Text,
  today: Date,
  id: Text,
  subject: Subject,
) -> Bool fails nothing {
  claim result

  saved = db.conversations.get(id) else return true
  before = oversight.overseen(db, asked_id, today)
  db.conversations.put(id, Conversation { ..saved, subject })
  before == oversight.overseen(db, asked_id, today)
}
