// A conversation's messages and notices, under a heading for each day.
import avatar { Avatar }
import icons { Icon }
import locale
import ../../src/messages { Line }

pub view TimelineList(lines: List<Line>) {
  <ol class="timeline">
    for i, line in lines key line.number {
      day = locale.moment_date(line.at, :full)
      if i == 0 or locale.moment_date(lines[i - 1].at, :full) != day {
        <li class="day">{day}</li>
      }
      match line.content {
        :notice(text) => <li class="notice">{text}</li>
        :message(text, second_adults, is_mailed) => <MessageRow
          line={line}
          text={text}
          second_adults={second_adults}
          is_mailed={is_mailed}
        />
      }
    }
  </ol>
}

view MessageRow(line: Line, text: Str, second_adults: List<Text>, is_mailed: Bool) {
  <li class="message" class.mine={line.is_mine}>
    <Avatar name={line.author}/>
    <div>
      <p class="byline">
        <strong>{line.author}</strong> <time>{locale.moment_time(line.at)}</time>
      </p>
      <p class="bubble">{text}</p>
      if not second_adults.is_empty() {
        <small class="witnesses">"With {locale.list(second_adults)} present"</small>
      }
      if is_mailed {
        <small class="mailed"><Icon name={icons.mail}/>"Also sent by email"</small>
      }
    </div>
  </li>
}
