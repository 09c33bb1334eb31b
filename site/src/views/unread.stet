// The notice that a saved game couldn't be read.
import browser
import ../keeper

pub view UnreadSave() {
  text = keeper.unread_save else return

  <div class="alert warning row" role="alert">
    <p>"Your saved game couldn't be read, so this is a new one."</p>
    <div class="row end">
      <button class="small" on.click={Files.download(File([text], "four-wings-old-save.txt"))}>
        "Download the old save"
      </button>
      <button class="small ghost" on.click={keeper.dismiss_unread_save()}>"Dismiss"</button>
    </div>
  </div>
}
