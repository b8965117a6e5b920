// The first screen.
import ../../src/account
import ./layout { Shell }

view OrdersScreen() at "/" in Shell {
  live me = await Server.account.me()

  <title>"Orders"</title>
  <header>
    <hgroup>
      <h1>"Orders"</h1>
      <p>{@me.company else ""}</p>
    </hgroup>
  </header>
  if @me.is_staff or @me.company is not none {
    <p class="empty">"There are no orders yet."</p>
  } else {
    <p class="empty">
      "You've joined. Ask the dye house to link your account to your company, and its orders will appear here."
    </p>
  }
}
