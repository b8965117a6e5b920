// The first screen.
import ./layout { Shell }

view OrdersScreen() at "/" in Shell {
  <title>"Orders"</title>
  <h1>"Orders"</h1>
  <p class="empty">"There are no orders yet."</p>
}
