// Cal wanders about with a half-written message, while Dana and Ngozi swap places. The server goes
// by when the page says that he began, so this checks that nothing makes the page forget.
import test_tabs { css }
import server/scenarios { wait }
import ./helpers/cast { play_league }
import ./helpers/talking { joins, leaves, start_with, texts }

type Step = type_more | clear | send | swap_adults | reload | go_back | link_back | reopen_tab

test "a message is refused just if its second adult has left since it was begun or last refused" (
  steps: [Step; 5],
) with scenarios, test_tabs {
  set_time_limit(5m)
  play_league(cast => {
    id = start_with(cast.cal, [cast.maya], [cast.dana], subject: "Saturday")
    _ = start_with(cast.cal, [cast.leo], [cast.dana], subject: "Boots")
    var tab = cast.cal.client.open_tab("/conversations/{id}")
    var (present, absent) = (cast.dana, cast.ngozi)
    var typed = "", has_lost_adult = false, sent = List<Text>()
    var story: List<Step> = [:type_more, :swap_adults]
    story.extend(steps)
    story.push(:send)

    for step in story {
      match step {
        :type_more | :clear => {
          has_lost_adult = has_lost_adult and not typed.is_empty()
          typed = if step is :clear { "" } else { "{typed}x" }
          tab.type("Message", typed)
        }
        :send => {
          if typed.is_empty() { continue }
          tab.click("Send")
          if not has_lost_adult { sent.push("Cal Rivera: {replace(edit typed, "")}") }
          has_lost_adult = false
        }
        :swap_adults => {
          leaves(present, id)
          joins(absent, id)
          (present, absent, has_lost_adult) = (absent, present, true)
        }
        :reload => tab.reload()
        :go_back | :link_back => {
          tab.click(css(".subject", text: "Boots"))
          if step is :go_back { tab.back() } else { tab.click(css(".subject", text: "Saturday")) }
        }
        :reopen_tab => {
          tab.close()
          tab = cast.cal.client.open_tab("/conversations/{id}")
        }
      }

      wait(4s)  // The page asks every 2 seconds.
      expect texts(cast.ben, id).filter(it => it.starts_with("Cal Rivera:")) == sent
      expect tab.value("Message") == typed
    }
  })
}
