// The first screen.
import ./layout { TeamLayout }

view KitScreen() at "/" in TeamLayout {
  <h1>"My kit"</h1>
  <p class="empty">"You have nothing reserved."</p>
}
