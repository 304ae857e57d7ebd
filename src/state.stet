// What the server saves. Rows are held in memory, and each change is synced to a log on disk before
// the reply is sent. rules.stet has the rules that every change has to follow.
part rules

import time
import tzdata
import unicode
import server/members
import server/private_rows { Private }
import server/saved_state
import server/store
import ../share/roster { Kind, Name, Standing }
import ../share/writing { MessageText, Subject }
import ./conversation_rules
import ./history_rules
import ./roles
import ./roles { Role }
import ./roster_rules
import ./team_rules
import ./terms

// `time_zone` decides when a day ends, and so when a check expires.
pub data League { name: Name = "Our league", time_zone: Text = "UTC" }

pub data Household { name: Name }

pub data HouseholdIndexes { name: store.Index<Text> }

pub HouseholdIndexes is store.Indexes<Text, Household> {
  // Two households with one name would look like one, and let a coach's partner qualify.
  fn add_keys(edit self, _id: Text, household: Household) {
    @name.add_unique(unicode.name_key(household.name))
  }
}

// A player's guardians are named, since they may live elsewhere, and since an adult who lives with
// the player may not be one.
pub data Person {
  name: Name,
  kind: Kind,
  standing: Standing,
  household_id: Text,
  check_expires: time.Date? = none,  // the last day on which the check is current
  guardian_ids: List<Text> = [],
} where if kind is :player { check_expires is none } else { guardian_ids.is_empty() }

pub data PersonIndexes { household: store.Index<Text>, guardian: store.Index<Text> }

pub PersonIndexes is store.Indexes<Text, Person> {
  fn add_keys(edit self, _id: Text, person: Person) {
    claim @household.has(person.household_id)
    claim every id in person.guardian_ids { @guardian.has(id) }

    @household.add(person.household_id)
    for guardian_id in person.guardian_ids { @guardian.add(guardian_id) }
  }
}

pub data Team { name: Name, coach_ids: List<Text>, player_ids: List<Text> }

pub data TeamIndexes { name: store.Index<Text>, person: store.Index<Text> }

pub TeamIndexes is store.Indexes<Text, Team> {
  fn add_keys(edit self, _id: Text, team: Team) {
    claim every id: Text {
      if team.coach_ids.has(id) or team.player_ids.has(id) { @person.has(id) }
    }

    @name.add_unique(unicode.name_key(team.name))
    for id in team.coach_ids { @person.add(id) }
    for id in team.player_ids { @person.add(id) }
  }
}

// An adult who is in a conversation. `since` is the number of the entry that brought them in.
// `fell_short_at` is that of the last one at which another adult went, and they didn't keep watch.
pub data Seat { adult_id: Text, since: Size, fell_short_at: Size = 0 }

// A player who has gone from a team conversation. They and their guardians read the entries before
// `end`, of which the last is the notice of their going, and know the team by the name it had then.
pub data Cutoff { player_id: Text, end: Size, team_name: Name }

pub data Conversation {
  subject: Subject,
  player_ids: List<Text>,
  seats: List<Seat>,
  left_ids: List<Text> = [],    // the adults who chose to leave, and haven't come back
  barred_ids: List<Text> = [],  // the adults whom a registrar took out, and hasn't allowed back
  entry_count: Size = 0,
  team_id: Text? = none,  // This is none if its players were picked by hand.
  cutoffs: List<Cutoff> = [],
}

pub fn Conversation.has_adult(self, id: Str) -> Bool {
  claim result == terms.is_seated(self, id)

  @seats.any(seat => seat.adult_id == id)
}

pub fn Conversation.has_member(self, id: Str) -> Bool {
  claim result == (@player_ids.has(id) or any seat in @seats { seat.adult_id == id })

  @player_ids.has(id) or @has_adult(id)
}

// Whether they're an adult who is in it or has left, and so could be taken out.
pub fn Conversation.is_seated_or_has_left(self, id: Str) -> Bool {
  claim result == terms.is_seated_or_has_left(self, id)

  @has_adult(id) or @left_ids.has(id)
}

// Whether this player is in it, or has gone from it.
pub fn Conversation.has_had_player(self, id: Str) -> Bool {
  claim result == terms.has_had_player(self, id)

  @player_ids.has(id) or @cutoffs.any(it => it.player_id == id)
}

// No member may add such an adult.
pub fn Conversation.has_left_or_is_barred(self, id: Str) -> Bool {
  @left_ids.has(id) or @barred_ids.has(id)
}

// Gives an adult a seat, from the entry that's recorded next.
pub fn Conversation.seat(edit self, adult_id: Str) {
  @seats.push(Seat { adult_id, since: @entry_count })
}

pub fn Conversation.unseat(edit self, adult_ids: [Text]) {
  @seats.retain(it => not adult_ids.has(it.adult_id))
}

pub data ConversationIndexes { person: store.Index<Text>, team: store.Index<Text> }

pub ConversationIndexes is store.Indexes<Text, Conversation> {
  fn add_keys(edit self, _id: Text, conversation: Conversation) {
    claim every id: Text {
      if terms.is_named_in(conversation, id) { @person.has(id) }
    }

    claim every id: Text {
      @team.has(id) == ((old @team).has(id) or conversation.team_id == id)
    }

    if conversation.team_id is some(team_id) { @team.add(team_id) }
    for id in conversation.player_ids { @person.add(id) }
    for cutoff in conversation.cutoffs { @person.add(cutoff.player_id) }
    for seat in conversation.seats { @person.add(seat.adult_id) }
    for id in conversation.left_ids { @person.add(id) }
  }
}

// One thing that happened in a conversation.
pub data Entry { author_id: Text, at: Moment, deed: Deed }

// A message is private to its conversation, and takes an `access.Pass` to read.
pub type Deed =
  | started
  | said(Private<Message>)
  | added(adult_id: Text)
  | joined
  | left
  | took_out(adult_id: Text)
  | allowed_back(adult_id: Text)
  | put_on(player_id: Text)
  | took_off(player_id: Text)

// `is_mailed` says that its writer asked for it to be sent by email too.
pub data Message { text: MessageText, second_adult_ids: List<Text>, is_mailed: Bool = false }

pub type State {
  pub league: League = League {},
  pub households: store.Table<Text, Household, store.InMemory, HouseholdIndexes> = store.Table(),

  // By account id.
  pub people: store.Table<Text, Person, store.InMemory, PersonIndexes> = store.Table(),
  pub teams: store.Table<Text, Team, store.InMemory, TeamIndexes> = store.Table(),
  pub conversations: store.Table<Text, Conversation, store.InMemory, ConversationIndexes> =
    store.Table(),

  // By conversation, and then by number, from 0.
  pub entries: store.Table<(Text, Int), Entry> = store.Table(),

  // How many entries someone has seen, by person and then by conversation.
  pub seen_counts: store.Table<(Text, Text), Size> = store.Table(),
}

pub State is store.Tables

pub fn State.today(self, now: Moment) -> time.Date { date_in(@league.time_zone, now) }

fn date_in(time_zone: Str, now: Moment) -> time.Date {
  tzdata.load(time_zone)?.to_local(now).date else panic("only a known time zone is saved")
}

// For an id that came from a session or from a saved row, and not from a caller.
pub fn State.person(self, id: Str) -> Person {
  @people.get(id) else panic("everyone who has an account is on the roster")
}

pub fn State.names_of(self, ids: [Text]) -> List<Text> { ids.map(id => Text(@person(id).name)) }

pub fn State.household_of(self, person: Person) -> Household {
  @households.get(person.household_id) else panic("a household isn't removed while it has people")
}

// This is none if the conversation was picked by hand.
pub fn State.team_name_of(self, conversation: Conversation) -> Text? {
  team_id = try conversation.team_id
  Text(
    @teams.read(team_id, it => it.name) else panic("a team that has a conversation isn't removed")
  )
}

pub fn State.children_of(self, guardian_id: Str) -> List<Text> {
  claim every id: Text {
    if @people.row(id) is some(child) and child.guardian_ids.has(guardian_id) { result.has(id) }
  }

  @people.all_with_key(it => it.guardian, guardian_id).keys()
}

// The conversations that they're in, or have left or gone from.
pub fn State.conversation_ids_of(self, person_id: Str) -> List<Text> {
  claim every id: Text {
    if @conversations.row(id) is some(it) and terms.is_named_in(it, person_id) { result.has(id) }
  }

  claim every i in 0..result.size {
    every j in 0..i { result[j] != result[i] }
  }

  @conversations.all_with_key(it => it.person, person_id).keys()
}

pub fn State.conversation_ids_of_team(self, team_id: Str) -> List<Text> {
  claim every id: Text { result.has(id) == terms.is_of_team(self, id, team_id) }
  claim every i in 0..result.size {
    every j in 0..i { result[j] != result[i] }
  }

  @conversations.all_with_key(it => it.team, team_id).keys()
}

pub fn State.is_adult(self, id: Str) -> Bool {
  claim result == terms.is_adult(self, id)

  @people.get(id) is some(person) and person.kind is not :player
}

pub fn State.is_player(self, id: Str) -> Bool {
  claim result == terms.is_player(self, id)

  @people.get(id) is some(person) and person.kind is :player
}

pub fn State.can_sign_in(self, id: Str) -> Bool {
  claim result == terms.can_sign_in(self, id)

  @people.get(id) is some(person) and person.standing.can_sign_in()
}

pub fn State.has_teams(self) -> Bool {
  claim result == terms.has_teams(self)

  @teams.size() > 0
}

// A player who is on two of their teams comes twice.
pub fn State.coached_by(self, coach_id: Str) -> List<Text> {
  claim every id: Text { result.has(id) == terms.coaches(self, coach_id, id) }

  theirs = @teams.all_with_key(it => it.person, coach_id).values()
  theirs.filter(it => it.coach_ids.has(coach_id)).flat_map(it => it.player_ids)
}

pub fn State.is_on_a_team(self, id: Str) -> Bool { @teams.count_by(it => it.person, id) > 0 }

// Saves a conversation, with one more entry for what the caller has done.
pub fn State.record(
  edit self,
  tx: saved_state.Tx,
  id: Str,
  take conversation: Conversation,
  take deed: Deed,
) {
  @entries.insert((id, conversation.entry_count), Entry { author_id: tx.user_id, at: tx.now, deed })
  conversation.entry_count += 1
  @conversations.put(id, conversation)
}

// The same, with an entry for each of several deeds.
pub fn State.record_all(
  edit self,
  tx: saved_state.Tx,
  id: Str,
  take conversation: Conversation,
  deeds: [Deed],
) {
  spec first = (old conversation).entry_count
  claim identical(self, State { ..old self, conversations: @conversations, entries: @entries })
  claim @conversations.differs_only_at(old @conversations, id)
  claim @conversations.row(id) is some(saved)
    and saved.entry_count == first + deeds.size
    and identical(saved, Conversation { ..old conversation, entry_count: saved.entry_count })
  claim are_appended(old self, self, tx, id, first, deeds)

  for i, deed in deeds {
    invariant identical(self, State { ..old self, entries: @entries })
    invariant are_appended(old self, self, tx, id, first, deeds[..i])

    @entries.insert((id, conversation.entry_count + i), Entry {
      author_id: tx.user_id,
      at: tx.now,
      deed,
    })
  }

  conversation.entry_count += deeds.size
  @conversations.put(id, conversation)
}

spec fn are_appended(
  before: State,
  after: State,
  tx: saved_state.Tx,
  id: Str,
  first: Int,
  deeds: [Deed],
) -> Bool {
  every other: Text {
    every number: Int {
      if other == id and first <= number < first + deeds.size {
        before.entries.row((other, number)) is none
          and after.entries.row((other, number))
            == Entry { author_id: tx.user_id, at: tx.now, deed: deeds[number - first] }
      } else {
        identical(after.entries.row((other, number)), before.entries.row((other, number)))
      }
    }
  }
}

pub const database = saved_state.Database<State>.new()

// People sign in with an email address that they've shown is theirs. Their session is in a cookie.
pub const store_options: saved_state.Options = saved_state.Options {
  members: members.Options {
    token_transport: :cookie,
    names: :confirmed_emails,
    top_role: Role.registrar.rank(),  // so that a registrar who leaves can be disabled by another
  },
}
