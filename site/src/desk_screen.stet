// The host's screen.
import ./layout { Shell }

view DeskScreen() at "/" in Shell {
  <title>"Front desk"</title>
  <header>
    <h1>"Front desk"</h1><a class="button primary" href="/record">"Record a bad evening"</a>
  </header>
}
