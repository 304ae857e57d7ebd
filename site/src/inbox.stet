// The first screen.
import ./layout { Shell }

view Inbox() at "/" in Shell {
  <main class="flow"><p class="empty">"You have no conversations yet."</p></main>
}
