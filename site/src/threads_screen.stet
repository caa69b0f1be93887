// The first screen, which lists the threads.
import ../../src/threads
import ./layout { Shell }

view ThreadsScreen() at "/" in Shell {
  live found = await Server.threads.list()

  <h1>"Threads"</h1>
  if @found.is_empty() { <p class="empty">"Nobody has said anything yet."</p> }
  <ul class="list">
    for thread in @found { <li>{thread.title}</li> }
  </ul>
}
