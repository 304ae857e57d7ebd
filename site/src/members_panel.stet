// Who is in a conversation and who else can read it, with the buttons to add someone or leave.
import avatar { Avatar }
import icons { Icon }
import widgets/dialog
import ../../src/conversations { Member, Summary }
import ../../src/membership
import ./words

pub view MembersPanel(summary: Summary, on.add) {
  fn leave() {
    if await dialog.confirm(
      "Leave this conversation?",
      leaving_detail(summary),
      accept: "Leave",
      decline: "Stay",
    ) {
      await Server.membership.leave(summary.id)
    }
  }

  <div class="panel">
    <h3>"In this conversation"</h3>
    <ul class="members">
      for member in summary.members { <MemberRow member={member}/> }
    </ul>
    if not summary.readers.is_empty() {
      <h3>"Guardians who can read it"</h3>
      <ul class="readers">
        for i, name in summary.readers key i {
          <li class="person"><Avatar name={name}/><div>{name}</div></li>
        }
      </ul>
    }
    if summary.may_add {
      <button on.click={on.add()}><Icon name={icons.user_plus}/>"Add an adult"</button>
    }
    if summary.may_leave {
      <button class="ghost" on.click={await leave()}>
        <Icon name={icons.log_out}/>"Leave conversation"
      </button>
    }
  </div>
}

fn leaving_detail(summary: Summary) -> Text {
  effect = if summary.pauses_if_i_leave { "It will pause without you. " } else { "" }
  if summary.members.any(it => it.id == summary.my_id and it.is_guardian) {
    "{effect}As a guardian, you'll still be able to read it."
  } else {
    "{effect}You won't be able to read it unless you come back."
  }
}

view MemberRow(member: Member) {
  <li class="person">
    <Avatar name={member.name}/>
    <div>
      <span class="name">{member.name}</span>
      <small>{words.member_role(member)}</small>
      <MemberBadge member={member}/>
    </div>
  </li>
}

// Says that a member is a second adult, or why not.
pub view MemberBadge(member: Member) {
  if member.is_second_adult {
    <span class="badge success">"Second adult"</span>
  } else if member.shortfall is some(shortfall) {
    <span class="badge">{words.shortfall_text(shortfall)}</span>
  }
}
