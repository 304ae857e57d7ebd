// The league's name and time zone, which registrars set.
import calls { Edit }
import time
import tzdata
import server/backend { Now, Staff }
import ../share/roster { Name }
import ./blanks
import ./state { League, State }

pub data Settings { name: Name, time_zone: Text? }

fn Settings.new(league: League) -> Settings {
  Settings { name: league.name, time_zone: league.time_zone }
}

export query settings(_: Staff, db: State) -> Settings { Settings(db.league) }

export query time_zones(_: Staff) -> List<Text> { tzdata.names() }

// The date in the league's time zone, which is what each check is judged by.
export query today(_: Staff, db: State, now: Now) -> time.Date { db.today(now) }

export mutation update(_: Staff, edit db: State, change: Edit<Settings>) -> Settings {
  edited = change.over(Settings(db.league))
  blanks.check_name(edited.name, saved: db.league.name)
  time_zone = edited.time_zone else ""
  if tzdata.load(time_zone) is none {
    fail calls.invalid("Choose a time zone from the list.", field: "time_zone")
  }

  db.league = League { name: edited.name, time_zone }
  Settings(db.league)
}
