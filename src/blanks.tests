// A name, a subject or a message that has nothing in it, or too much.
import calls { Edit }
import json
import test_tabs { css }
import unicode
import server/backend
import server/private_rows { Private }
import server/scenarios { checkpoint, wait }
import ../share/roster { Name }
import ./conversations
import ./households
import ./league { Settings }
import ./main { saved_rows }
import ./messages
import ./people { Details }
import ./state { Household, Message }
import ./teams { Lineup }
import ./helpers/random_leagues { talk_in }
import ./helpers/registrar { amend }
import ./helpers/sample { broken_rule, sample_state, tx_of }
import ./helpers/talking { say, say_by_mail, start_with, texts }
import ./helpers/team_cast { Club, play_club }

with scenarios

const no_name = "Enter a name of up to 100 characters."
const no_subject = "Enter a subject of up to 120 characters."
const no_message = "Write a message of up to 4,000 characters."

test "a text has content just if a character of it is neither a control nor a blank" {
  for code in 0..=0xffff {
    char = Char.of(u32(code)) else continue
    is_nothing = unicode.category(char).label == "Cc" or "{char}".is_blank()
    expect has_content("\u{0} {char}\n\u{9f}") != is_nothing
  }
}

// Each place where someone writes, and what it says to an empty text.
table Place     | refusal: Str {
  message       | no_message
  subject       | no_subject
  new_person    | no_name
  person        | no_name
  new_household | no_name
  household     | no_name
  new_team      | no_name
  team          | no_name
  league        | no_name
}

fn write_in(place: Place, club: Club, id: Str, text: Name) {
  registrar = club.registrar
  home = copy registrar.send(Server.households.list())[0]
  match place {
    :message => say_by_mail(club.cal, id, text)
    :subject => _ = start_with(club.cal, [club.maya], [club.dana], subject: text)
    :new_person => {
      details = Details { name: text, household_id: home.id }
      _ = registrar.send(Server.people.invite("sam@example.com", details))
    }
    :person => amend(club.registrar, club.maya, it => it.name = copy text)
    :new_household => _ = registrar.send(Server.households.add(text))
    :household => _ = registrar.send(Server.households.rename(home.id, Edit.of(home.name, text)))
    :new_team => _ = registrar.send(Server.teams.add(Lineup { name: text }))
    :team => club.edit_team(club.owls, it => it.name = copy text)
    :league => {
      saved = registrar.send(Server.league.settings())
      _ = registrar.send(Server.league.update(Edit.of(saved, Settings { ..saved, name: text })))
    }
  }
}

test "control characters and blanks alone are refused everywhere, as an empty text is" {
  play_club(club => {
    id = club.start_hawks()
    wait(1m)
    (since, rows) = (checkpoint(), saved_rows())
    blanks: List<Name> = ["\u{0}", "\u{0}\u{7f} \n"]
    for text in blanks {
      for place in Place.all {
        expect write_in(place, club, id, text) fails e
          and e.kind is :invalid
          and e.message == place.refusal
      }
    }

    wait(1h)
    expect saved_rows() == rows and since.outgoing_calls("MAIL").is_empty()
  })
}

test "an emoji alone is accepted everywhere" {
  play_club(club => {
    id = club.start_hawks()
    for place in Place.all {
      write_in(place, club, id, if place is :household | :team { "\u{0}👍" } else { "👍" })
    }

    expect texts(club.ana, id).last() == "Cal: 👍"
  })
}

test "a soft hyphen alone is sent, though it shows as nothing" {
  play_club(club => {
    id = club.start_hawks()
    say(club.cal, id, "\u{ad}")
    expect texts(club.ana, id).last() == "Cal: \u{ad}"
  })
}

// These calls are made by hand, since a text that's too long doesn't fit its parameter's type.
test "a name, a subject and a message each take just as many characters as their refusal says" {
  play_club(club => {
    (id, maya, dana) = (club.start_hawks(), club.maya.id, club.dana.id)
    for extra in [1, 0] {
      (name, subject, text) =
        ("😀".repeat(100 + extra), "😀".repeat(120 + extra), "😀".repeat(4_000 + extra))
      plan = json.fill(
        `{"plan": {"subject": ?, "player_ids": [?], "adult_ids": [?]}}`,
        subject,
        maya,
        dana,
      )
      message = json.fill(`{"id": ?, "typed_from": 1, "text": ?}`, id, text)
      for (reply, refusal) in [
        (club.registrar.post("/_calls/households/add", json.fill(`{"name": ?}`, name)), no_name),
        (club.cal.client.post("/_calls/starting/start", plan), no_subject),
        (club.cal.client.post("/_calls/messages/post", message), no_message),
      ] {
        expect (reply.status() < 300) == (extra == 0) and reply.contains(refusal) == (extra == 1)
      }
    }
  })
}

test "what an earlier release saved with nothing in it is still shown, and can be used" {
  var db = sample_state()
  _ = db.conversations.update("talk", it => { it.subject = "\u{0}" })
  _ = db.people.update("dee", it => { it.name = "\u{0}" })
  db.households.put("dee", Household { name: "\u{0}" })
  message = Private("talk", Message { text: "\u{0}", second_adult_ids: ["dee"] })
  db.record(tx_of("cal"), "talk", talk_in(db), :said(message))

  gus = backend.fake_user("gus")
  expect conversations.summary(gus, db, Moment.epoch(), "talk").subject == "\u{0}"
  expect messages.timeline(gus, db, "talk", 1).lines[0].content is :message("\u{0}", _, _)
  expect broken_rule("cal", sample: copy db, (edit it) => {
    var tx = tx_of("cal")
    messages.post(edit it, edit tx, "talk", 2, "Hello")
  }) is none

  check_name("\u{0}", saved: "\u{0}")
  expect broken_rule("reg", sample: copy db, it => _ =
      it.people.update("dee", dee => { dee.check_expires = none }))
    is none
}

test "the page shows each refusal in its form" with test_tabs {
  play_club(club => {
    coach = club.cal.client.open_tab("/conversations/{club.start_hawks()}")
    coach.paste("Message", "\u{7f}")
    coach.click("Send")
    expect coach.texts(css(".field-error")) == [no_message]

    coach.visit("/conversations/new")
    coach.paste("Subject", "\u{7f}")
    coach.click(css("input[aria-label=Hawks]"))
    coach.click(css("input[aria-label=Dana]"))
    coach.click("Start conversation")
    expect coach.texts(css(".field-error")) == [no_subject]

    registrar = club.registrar.open_tab("/households")
    registrar.click("Rename Ana")
    for (box, next) in [
      ("New name", "/teams/{club.owls}"),
      ("Name", "/people/{club.zoe.id}"),
      ("Name", "/league"),
      ("League name", "/"),
    ] {
      registrar.type(box, "")
      registrar.paste(box, "\u{7f}")
      registrar.click("Save")
      expect registrar.texts(css(if box == "New name" { ".form-error" } else { ".field-error" }))
        == [no_name]
      registrar.visit(next)
    }
  })
}
