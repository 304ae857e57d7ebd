import tasks
import server/scenarios { kill, set_peer, start, wait }
import ../share/writing { MessageText }
import ./inbox
import ./logins
import ./messages
import ./helpers/accounts { Actor, address_of }
import ./helpers/mailbox { all_names, lines_of, mails_to, messages_mailed_after, quiet_checkpoint }
import ./helpers/registrar { amend, invite_sam, overview_of, take_out }
import ./helpers/talking { adds, joins, leaves, say, say_by_mail, start_with, texts }
import ./helpers/team_cast { hawks_readers, play_club }

with scenarios

test "a ticked message is mailed to each reader but its writer, with no address but their own" {
  play_club(club => {
    id = club.start_hawks()
    mails = messages_mailed_after(() => say_by_mail(club.cal, id, "Practice is off tonight."))
    expect mails.keys() == hawks_readers
    for name, call in mails {
      expect call.header("subject") == "Saturday"
      expect lines_of(call) == [
        "Cal wrote:",
        "",
        "Practice is off tonight.",
        "",
        "Please answer in the conversation, and not by email:",
        "https://app.example/conversations/{id}",
      ]
      expect call.header("from") == "app@example.com" and call.header("to") == address_of(name)
      rest = call.text.replace(address_of(name), "").replace("app@example.com", "")
      expect not all_names.any(it => rest.contains(address_of(it)))
    }

    expect messages_mailed_after(() => say(club.cal, id, "See you Saturday.")).is_empty()
  })
}

test "a guardian of two gets one mail, and so does a guardian who was taken out" {
  play_club(club => {
    id = club.start_hawks()
    amend(club.registrar, club.maya, it => it.guardian_ids.push(club.gus.id))
    joins(club.gus, id)
    joins(club.ana, id)
    take_out(club.registrar, id, club.ana)
    expect messages_mailed_after(() => say_by_mail(club.cal, id, "Hello")).keys() == hawks_readers
  })
}

test "someone who is disabled or hasn't accepted gets none" {
  play_club(club => {
    id = club.start_hawks()
    club.registrar.send(Server.logins.set_disabled(club.leo.id, true))
    club.put_on(club.hawks, Actor { ..club.zoe, id: invite_sam(club.registrar, :player) })
    expect messages_mailed_after(() => say_by_mail(club.cal, id, "Hello")).keys()
      == ["Dana", "Maya", "Ana", "Gus"]
  })
}

test "someone who has it in their list but can't read the message gets none" {
  play_club(club => {
    id = club.start_hawks()
    adds(club.dana, id, club.eli)
    leaves(club.eli, id)
    club.take_off(club.hawks, club.maya)
    for outsider in [club.eli, club.maya, club.ana] {
      expect outsider.client.send(Server.inbox.list()).any(it => it.id == id)
    }

    expect messages_mailed_after(() => say_by_mail(club.cal, id, "Hello")).keys()
      == ["Dana", "Leo", "Gus"]
  })
}

test "anyone else who asks mails nobody, and a coach who is added mails the first" {
  play_club(club => {
    id = club.start_hawks()
    joins(club.ana, id)
    mails = messages_mailed_after(() => {
      for member in [club.ana, club.dana, club.maya] {
        expect say_by_mail(member, id, "Hello") fails e and e.message.contains("only a coach")
      }
    })

    expect mails.is_empty() and texts(club.cal, id).size == 2

    adds(club.dana, id, club.eli)
    from_eli = messages_mailed_after(() => say_by_mail(club.eli, id, "Hello"))
    expect from_eli.keys() == ["Cal", "Dana", "Maya", "Ana", "Leo", "Gus"]
    expect lines_of(from_eli["Cal"])[0] == "Eli wrote:"
  })
}

test "a message that's refused mails nobody, and nor does the one that takes its place" {
  play_club(club => {
    id = club.start_hawks()
    mails = messages_mailed_after(() => {
      leaves(club.dana, id)
      expect say_by_mail(club.cal, id, "Hello") fails e and e.message.contains("paused")
      joins(club.dana, id)
      late = Server.messages.post(id, 1, "Hello", is_mailed: true)
      expect club.cal.client.send(late) fails e and e.code == "second_adult_changed"
      say(club.cal, id, "Hello")
    })

    expect mails.is_empty()
  })
}

test "the longest message arrives whole, under its conversation's subject" {
  play_club(club => {
    id = start_with(club.cal, [club.maya], [club.dana], subject: "Équipement")
    opening = "Protège-tibias ⚽ \n\n.\n..\nBcc: ivy@example.com\n<b>=20</b>\n"
    text = MessageText.of(Text(opening) + "😀".repeat(4_000 - opening.char_count())) else never
    expect text.char_count() == 4_000

    mails = messages_mailed_after(() => say_by_mail(club.cal, id, text))
    expect mails.keys() == ["Dana", "Maya", "Ana"]
    for _, call in mails {
      expect call.header("subject") == "Équipement"
      expect lines_of(call).join("\n").contains("\n\n{text}\n\n")
    }
  })
}

test "control characters in a subject or a message add no header, and lose no mail" {
  play_club(club => {
    id = start_with(club.cal, [club.maya], [club.dana], subject: "Boots\nBcc: ivy@example.com")
    mails = messages_mailed_after(() => say_by_mail(club.cal, id, "One\r.\rtwo\u{0}\r\n.\r\nthree"))
    expect mails.keys() == ["Dana", "Maya", "Ana"]
    expect mails["Ana"].header("subject") == "Boots Bcc: ivy@example.com"
    expect mails["Ana"].body.contains("three")
  })
}

test "a message doesn't wait for the relay, and its mails outlast a restart" {
  play_club(club => {
    id = club.start_hawks()
    mails = messages_mailed_after(() => {
      set_peer("smtp", :down)
      say_by_mail(club.cal, id, "Practice is off tonight.")
      expect texts(club.ana, id).last() == "Cal: Practice is off tonight."
      club.registrar.send(Server.logins.set_disabled(club.gus.id, true))
      kill()
      start([])
      wait(30h)
      set_peer("smtp", :ok)
    })

    expect mails.keys() == ["Dana", "Maya", "Ana", "Leo"]
    expect mails["Ana"].header("date").contains("1 Mar 2027 09:01")
  })
}

test "a waiting mail is dropped if its reader loses the message, and no newcomer gets one" {
  play_club(club => {
    id = club.start_hawks()
    mails = messages_mailed_after(() => {
      set_peer("smtp", :down)
      club.registrar.send(Server.logins.set_disabled(club.leo.id, true))
      say_by_mail(club.cal, id, "Hello")
      club.registrar.send(Server.logins.set_disabled(club.leo.id, false))
      club.put_on(club.hawks, club.zoe)
      amend(club.registrar, club.leo, it => it.guardian_ids = [])
      leaves(club.dana, id)
      club.take_off(club.hawks, club.maya)  // She and Ana can still read what came before.
      set_peer("smtp", :ok)
    })

    expect mails.keys() == ["Maya", "Ana"]
  })
}

test "a waiting mail is dropped if its writer is disabled, but the message and its mark stay" {
  play_club(club => {
    id = club.start_hawks()
    adds(club.dana, id, club.eli)
    mails = messages_mailed_after(() => {
      set_peer("smtp", :down)
      say_by_mail(club.cal, id, "From Cal")
      say_by_mail(club.eli, id, "From Eli")
      club.registrar.send(Server.logins.set_disabled(club.cal.id, true))
      kill()
      start([])
      set_peer("smtp", :ok)
    })

    expect mails.keys() == hawks_readers
    for _, call in mails { expect lines_of(call)[..3] == ["Eli wrote:", "", "From Eli"] }
    lines = club.ana.client.send(Server.messages.timeline(id, 2)).lines
    expect lines[0].content is :message("From Cal", _, true)
    expect lines[1].content is :message("From Eli", _, true)

    enabling = Server.logins.set_disabled(club.cal.id, false)
    expect messages_mailed_after(() => club.registrar.send(enabling)).is_empty()
  })
}

test "a waiting mail still goes if its writer has left or been taken out, and it has paused" {
  play_club(club => {
    id = club.start_hawks()
    mails = messages_mailed_after(() => {
      set_peer("smtp", :down)
      say_by_mail(club.cal, id, "Hello")
      if each(true, false) { take_out(club.registrar, id, club.cal) } else { leaves(club.cal, id) }

      expect overview_of(club.registrar, id).status is :paused(_)
      set_peer("smtp", :ok)
    })

    expect mails.keys() == hawks_readers
  })
}

test "a mail that the relay may have missed is sent again as the same mail" {
  play_club(club => {
    id = club.start_hawks()
    since = quiet_checkpoint()
    set_peer("smtp", :drop)
    say_by_mail(club.cal, id, "Hello")
    wait(1m)
    set_peer("smtp", :ok)
    wait(1h)

    tries = since.outgoing_calls("MAIL")
    mail_ids = Set.of(tries.map(it => (it.header("to"), it.header("message-id"))))
    expect mail_ids.size == hawks_readers.size and tries.size > mail_ids.size
  })
}

test "whatever fails, a message is mailed just if it was saved" {
  set_time_limit(5m)
  play_club(club => {
    id = club.start_hawks()
    since = quiet_checkpoint()
    posting = Server.messages.post(id, 1, "Hello", is_mailed: true)
    simulate(() => {
      _ = club.cal.client.post_call(posting)
      wait(2s)
    })

    wait(1h)
    is_saved = texts(club.ana, id).has("Cal: Hello")
    for name in all_names {
      mail_ids = mails_to(name, since).map(it => it.header("message-id"))
      expect Set.of(mail_ids).size == if is_saved and hawks_readers.has(name) { 1 } else { 0 }
    }
  })
}

test "when two coaches send as a player goes, her family is mailed just what they can read" {
  play_club(club => {
    id = club.start_hawks()
    adds(club.dana, id, club.eli)
    since = quiet_checkpoint()
    simulate(only: [], () => {
      _ = tasks.map_index(3, i => match i {
        0 => say_by_mail(club.cal, id, "Hello")
        1 => say_by_mail(club.eli, id, "Hello")
        else => club.take_off(club.hawks, club.maya)
      })
    })

    wait(1h)
    for (name, reader) in [("Ana", club.ana), ("Gus", club.gus)] {
      writers = texts(reader, id).filter_map(it => it.strip_suffix(": Hello").map(w => Text(w)))
      mailed = mails_to(name, since).map(it => Text(it.body.cut(' ').0))
      expect mailed.sorted() == writers.sorted()
    }
  })
}
