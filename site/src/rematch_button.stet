// Takes the players of a race that's over to their next one.
import router
import widgets/dialog
import ../../share/rulebook { Terms }
import ../../src/games { GameView }
import ../../src/rematch
import ./terms_form { TermsForm }

pub view RematchButton(game: GameView) {
  var is_choosing = false

  fn race_again(terms: Terms) {
    code = await Server.rematch.enter(game.code, terms)
    router.push("/races/{code}")
  }

  if game.rematch_host is some(host) {
    <button class="primary large" on.click={await race_again(game.terms)}>
      "Join {host}'s rematch"
    </button>
  } else {
    <button class="primary large" on.click={@is_choosing = true}>"Race again"</button>
  }
  if @is_choosing {
    <dialog.Dialog aria-label="Host a rematch" on.close={@is_choosing = false}>
      <h2>"Host a rematch"</h2>
      <p class="muted">"Everyone here will get a button to join it."</p>
      <TermsForm suggested={game.terms} on.open={await race_again(value)}>
        <button type="button" on.click={@is_choosing = false}>"Cancel"</button>
      </TermsForm>
    </dialog.Dialog>
  }
}
