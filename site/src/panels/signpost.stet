// Asks which village to go to.
import widgets/dialog
import ../rules/founding { read_village_number, village_count }
import ../state/dialogs
import ../state/game
import ../state/morning

pub view Signpost() {
  var typed = ""
  var is_refused = false

  fn set_out() {
    if read_village_number(@typed) is some(village) {
      morning.go_to(village)
    } else {
      @is_refused = true
    }
  }

  <dialog.Dialog
    class="signpost"
    aria-labelledby="signpost-title"
    on.close={dialogs.set_signpost_open(false)}
  >
    <h2 id="signpost-title">"Go to another village"</h2>
    <p>
      "This is village {game.village_number} of {village_count}. Each has its own land and wishes, and each can be won."
    </p>
    <form on.submit={set_out()}>
      <label>
        "Village number"
        <input
          inputmode="numeric"
          autocomplete="off"
          aria-invalid={@is_refused}
          value={edit @typed}
        />
      </label>
      if @is_refused {
        <p class="danger" role="alert">"Choose a whole number from 1 to {village_count}."</p>
      }
      <footer>
        <button type="button" on.click={dialogs.set_signpost_open(false)}>"Stay here"</button>
        <button class="primary">"Go"</button>
      </footer>
    </form>
  </dialog.Dialog>
}
