// Sends each person on to the screen that they start from.
import router
import ../../src/account
import ./layout { Shell }

view HomeScreen() at "/" in Shell {
  live me = await Server.account.me()

  task move_on {
    if @me.is_staff { router.replace("/desk") } else { router.replace("/my-parcels") }
  }

  <p class="sr-only">"Opening…"</p>
}
