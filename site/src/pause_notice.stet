// Says why a conversation is paused, and what would reopen it.
import icons { Icon }
import ../../src/conversations { Summary }
import ../../src/membership
import ../../src/pauses { Pause, Remedy, Step }
import ./words

pub view PauseNotice(summary: Summary, pause: Pause, on.add) {
  <section class="pause" role="status">
    <h3>
      <Icon name={icons.circle_pause}/>
      "This conversation is paused. {words.pause_reason(pause.lone_coaches)}"
    </h3>
    if pause.remedies.is_empty() and pause.other_count == 0 {
      <p>
        "It will reopen once it has a coach, and another adult who has a current background check and lives in a different household."
      </p>
      <p>"{Step.all.map(advice).join(" ")} Any adult in it can add others."</p>
    } else {
      <p>"Any one of these would reopen it:"</p>
      <ul>
        for remedy in pause.remedies { <RemedyRow summary={summary} remedy={remedy}/> }
        if pause.other_count > 0 {
          <li>
            <span>{others_text(pause)}</span>
            if summary.may_add {
              <button class="small" on.click={on.add()}>"Choose who"</button>
            }
          </li>
        }
      </ul>
    }
  </section>
}

// For when it takes more than one step.
table advice(step: Step) -> Str {
  :comes_back     => "An adult who left can come back."
  :guardian_joins => "A guardian can join, unless they're barred."
  :gets_checked   => "The registrar can record more checks."
  :leaves         => "A coach can leave it to another."
}

view RemedyRow(summary: Summary, remedy: Remedy) {
  <li>
    <span>{remedy_text(remedy, is_me: remedy.adult_id == summary.my_id)}</span>
    if remedy.step is :guardian_joins and summary.may_add {
      <button
        class="small"
        aria-label="Add {remedy.name} now"
        on.click={await Server.membership.add(summary.id, remedy.adult_id)}
      >
        "Add them"
      </button>
    }
  </li>
}

fn remedy_text(remedy: Remedy, is_me: Bool) -> Text {
  match (remedy.step, is_me) {
    (:guardian_joins, true) => "You join it."
    (:guardian_joins, false) => "{remedy.name}, a guardian, joins it."
    (:comes_back, true) => "You come back."
    (:comes_back, false) => "{remedy.name} chooses to come back."
    (:gets_checked, true) => "The registrar records a current check for you."
    (:gets_checked, false) => "The registrar records a current check for {remedy.name}."
    (:leaves, true) => "You leave it."
    (:leaves, false) => "{remedy.name} leaves it."
  }
}

fn others_text(pause: Pause) -> Text {
  who = if pause.lone_coaches.is_empty() { "A coach" } else { "Another checked adult" }
  verb = if pause.other_count == 1 { "is" } else { "are" }
  "{who} is added. There {verb} {pause.other_count} who would qualify."
}
