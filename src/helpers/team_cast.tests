// The league that the scenes about teams are played in. Every adult has a household of their own.
import calls { Edit }
import server/scenarios { TestClient }
import ../../share/roster { Name }
import ../households
import ../logins
import ../main { play }
import ../people { Details }
import ../teams { Lineup }
import ./accounts { Actor, signed_in }
import ./registrar { enroll, enroll_checked, player }
import ./talking { start_with }

pub data Club {
  registrar: TestClient,
  cal: Actor,   // a checked coach
  eli: Actor,   // another
  dana: Actor,  // a checked volunteer
  maya: Actor,
  ana: Actor,  // her guardian, who has no check
  leo: Actor,
  gus: Actor,  // his, who has none either
  zoe: Actor,
  ivy: Actor,        // and hers, who has none
  hawks: Text = "",  // Cal coaches Maya and Leo.
  owls: Text = "",   // Eli coaches Zoe.
}

// Those who are mailed a message of Cal's in the Hawks' conversation, if nothing has changed.
pub const hawks_readers: List<Text> = ["Dana", "Maya", "Ana", "Leo", "Gus"]

pub fn play_club(scene: fn(Club)) { play(() => scene(with_teams(club_without_teams()))) }

pub fn club_without_teams() -> Club {
  registrar = signed_in("registrar")
  (maya, ana) = enroll_family(registrar, "Maya", "Ana")
  (leo, gus) = enroll_family(registrar, "Leo", "Gus")
  (zoe, ivy) = enroll_family(registrar, "Zoe", "Ivy")
  Club {
    cal: enroll_checked(registrar, "Cal", :coach),
    eli: enroll_checked(registrar, "Eli", :coach),
    dana: enroll_checked(registrar, "Dana", :adult),
    registrar,
    maya,
    ana,
    leo,
    gus,
    zoe,
    ivy,
  }
}

pub fn with_teams(club: Club) -> Club {
  hawks = Lineup {
    name: "Hawks",
    coach_ids: [club.cal.id],
    player_ids: [club.maya.id, club.leo.id],
  }

  owls = Lineup { name: "Owls", coach_ids: [club.eli.id], player_ids: [club.zoe.id] }
  Club {
    ..club,
    hawks: club.registrar.send(Server.teams.add(hawks)),
    owls: club.registrar.send(Server.teams.add(owls)),
  }
}

fn enroll_family(registrar: TestClient, child: Name, parent: Name) -> (Actor, Actor) {
  household_id = registrar.send(Server.households.add(parent))
  guardian = enroll(registrar, Details { name: parent, kind: :adult, household_id })
  (enroll(registrar, player(child, household_id, [guardian.id])), guardian)
}

// Makes them a registrar, and returns the same league with them at the desk.
pub fn Club.kept_by(self, who: Actor) -> Club {
  @registrar.send(Server.logins.set_role(who.id, :registrar))
  Club { ..self, registrar: who.client }
}

pub fn Club.lineup(self, team_id: Str) -> Lineup {
  copy (@registrar.send(Server.teams.list()).first_where(it => it.id == team_id) else never).lineup
}

pub fn Club.edit_team(self, team_id: Str, make_edit: fn(edit Lineup)) {
  saved = @lineup(team_id)
  var edited = copy saved
  make_edit(edit edited)
  _ = @registrar.send(Server.teams.update(team_id, Edit.of(saved, edited)))
}

pub fn Club.put_on(self, team_id: Str, who: Actor) {
  @edit_team(team_id, it => it.player_ids.push(who.id))
}

pub fn Club.take_off(self, team_id: Str, who: Actor) {
  @edit_team(team_id, it => it.player_ids.retain(id => id != who.id))
}

pub fn Club.start_hawks(self) -> Text {
  start_with(@cal, [], [@dana], subject: "Saturday", team_id: @hawks)
}
