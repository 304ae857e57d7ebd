// Plays drawn seasons, and compares the server with a plain model of NOTES.md's rules for teams.
import random
import server/scenarios
import ../share/writing { MessageText }
import ./teams { Lineup }
import ./helpers/accounts { Actor }
import ./helpers/mailbox { messages_mailed_after }
import ./helpers/registrar { amend, overview_of }
import ./helpers/talking { adds, joins, leaves, say, say_by_mail, start_with, texts }
import ./helpers/team_cast { Club, play_club }

// `heard` is how many of its messages had been said when each player was last in it.
data Talk {
  id: Text,
  team: Int?,
  player_ids: List<Text>,
  said: List<Text> = [],
  heard: Map<Text, Int> = Map(),
}

data Season { lineups: List<Lineup>, guardians: Map<Text, List<Text>>, talks: List<Talk> }

fn Season.is_tied(self, adult_id: Text, talk: Talk) -> Bool {
  talk.player_ids.any(id => {
    @guardians[id].has(adult_id)
      or @lineups.any(it => it.coach_ids.has(adult_id) and it.player_ids.has(id))
  })
}

fn Season.with_lineup(self, team: Int, lineup: Lineup) -> Season {
  var next = copy self
  next.lineups[team] = copy lineup
  for edit talk in next.talks {
    if talk.team == team { talk.player_ids = copy lineup.player_ids }
  }

  next
}

// The messages that someone can read, or none if they can't read it at all.
fn Season.readable(self, id: Text, talk: Talk, is_seated: Bool) -> List<Text>? {
  if is_seated { return talk.said }
  counts =
    talk.heard.keys().filter(it => it == id or @guardians[it].has(id)).map(it => talk.heard[it])
  List.filled_by(try counts.max(), i => copy talk.said[i])
}

// The adults who are in it or have left it.
fn seated_or_former_ids(club: Club, talk: Talk) -> List<Text> {
  overseen = overview_of(club.registrar, talk.id)
  (overseen.members + overseen.former).filter(it => it.kind is not :player).map(it => it.id)
}

fn some_of(edit rng: random.Rng, actors: [Actor]) -> List<Text> {
  actors.filter(_ => rng.below(3) > 0).map(it => it.id)
}

// Saves a team, and checks who is warned of and who is taken out.
fn save_team(club: Club, edit season: Season, team: Int, lineup: Lineup) {
  team_id = if team == 0 { club.hawks } else { club.owls }
  next = season.with_lineup(team, lineup)
  earlier = season.talks.map(it => seated_or_former_ids(club, it))
  losers = List.filled_by(earlier.size, i => {
    earlier[i].filter(
      id => season.is_tied(id, season.talks[i]) and not next.is_tied(id, next.talks[i])
    )
  })

  warned =
    club.registrar.send(Server.teams.would_take_out(team_id, lineup.coach_ids, lineup.player_ids))
  club.edit_team(team_id, it => it = copy lineup)
  var names = List<Text>()
  for i, talk in next.talks {
    expect seated_or_former_ids(club, talk) == earlier[i].filter(id => not losers[i].has(id))
    barred = overview_of(club.registrar, talk.id).barred.filter(it => losers[i].has(it.id))
    expect barred.size == losers[i].size
    names.extend(barred.map(it => it.name).filter(it => not names.has(it)))
  }

  expect warned.sorted() == names.sorted()
  season = next
}

fn check_reading(club: Club, season: Season, readers: [Actor]) {
  for talk in season.talks {
    members = overview_of(club.registrar, talk.id).members
    expect members.filter(it => it.kind is :player).map(it => it.id) == talk.player_ids
    for reader in readers {
      is_seated = members.any(it => it.id == reader.id and it.kind is not :player)
      lines = texts(reader, talk.id) catch refusal {
        expect refusal.kind is :not_found
        List<Text>()
      }

      messages = lines.filter_map(line => line.cut_text(": ").1.map(it => Text(it)))
      expected = season.readable(reader.id, talk, is_seated)
      expect lines.is_empty() == (expected is none) and messages == (expected else [])
    }
  }
}

// A coach who is in it sends a ticked message, which is mailed once to each other person who reads
// it.
fn check_mailing(club: Club, season: Season, talk: Talk, text: MessageText) {
  members = overview_of(club.registrar, talk.id).members
  coach = if members.any(it => it.id == club.cal.id) { club.cal } else { club.eli }
  people: List<(Text, Actor)> = [
    ("Cal", club.cal),
    ("Eli", club.eli),
    ("Dana", club.dana),
    ("Maya", club.maya),
    ("Ana", club.ana),
    ("Leo", club.leo),
    ("Gus", club.gus),
    ("Zoe", club.zoe),
    ("Ivy", club.ivy),
  ]

  readers = people.filter(((_, who)) => {
    is_seated = members.any(it => it.id == who.id and it.kind is not :player)
    who.id != coach.id and (season.readable(who.id, talk, is_seated) else []).has(text)
  })

  expect messages_mailed_after(() => say_by_mail(coach, talk.id, text)).keys()
    == readers.map(it => it.0)
}

test "through a season, each person reads just what they should, and just the untied are taken out" (
  seed: u64,
) with scenarios {
  set_time_limit(5m)
  play_club(club => {
    var rng = random.new(seed)
    (coaches, players) = ([club.cal, club.eli], [club.maya, club.leo, club.zoe])
    adults = [club.cal, club.eli, club.ana, club.gus, club.ivy]
    var season = Season {
      lineups: [club.lineup(club.hawks), club.lineup(club.owls)],
      guardians: Map.of(
        [(club.maya, club.ana), (club.leo, club.gus), (club.zoe, club.ivy)],
        it => (it.0.id, List.filled(1, copy it.1.id)),
      ),
      talks: [
        Talk { id: club.start_hawks(), team: 0, player_ids: [club.maya.id, club.leo.id] },
        Talk {
          id: start_with(club.eli, [], [club.dana], team_id: club.owls),
          team: 1,
          player_ids: [club.zoe.id],
        },
        Talk {
          id: start_with(club.cal, [club.maya], [club.dana]),
          team: none,
          player_ids: [club.maya.id],
        },
      ],
    }

    for round in 0..6 {
      for edit talk in season.talks {
        adult = adults[rng.below(adults.size)]
        {
          match rng.below(4) {
            0 => leaves(adult, talk.id)
            1 => joins(adult, talk.id)
            else => adds(club.dana, talk.id, adult)
          }
        } catch refusal {
          expect refusal.kind is :invalid | :forbidden | :not_found
        }

        if overview_of(club.registrar, talk.id).status is :open {
          say(club.dana, talk.id, MessageText.of("round {round}") else never)
          talk.said.extend(["round {round}", "news {round}"])
        }

        for id in talk.player_ids { talk.heard[id] = talk.said.size }
      }

      news = MessageText.of("news {round}") else never
      for talk in season.talks {
        if talk.said.has(news) { check_mailing(club, season, talk, news) }
      }

      if rng.below(4) == 0 {
        child = players[rng.below(3)]
        season.guardians[child.id] = some_of(edit rng, adults[1..])
        amend(club.registrar, child, it => it.guardian_ids = copy season.guardians[child.id])
      } else {
        team = rng.below(2)
        lineup = Lineup {
          ..season.lineups[team],
          coach_ids: some_of(edit rng, coaches),
          player_ids: some_of(edit rng, players),
        }

        save_team(club, edit season, team, lineup)
        for edit talk in season.talks {
          for id in talk.player_ids { talk.heard[id] = talk.said.size }
        }
      }

      check_reading(club, season, adults[..] + players)
    }
  })
}
