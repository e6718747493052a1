// Owns up to a saved plan that couldn't be read, until its text is discarded.
import browser
import ./desk

pub view UnreadPlan() {
  text = desk.unread_text else return

  <div class="unread-plan" role="alert">
    <p>"Your saved plan couldn't be read, so another has taken its place."</p>
    <button class="small" on.click={Files.download(File([text], "unreadable-plan.txt"))}>
      "Download its text"
    </button>
    <button class="small ghost" on.click={desk.discard_unread_text()}>"Discard it"</button>
  </div>
}
