// The notice that a saved game couldn't be read.
import browser
import ../keeper

// The page keeps the text itself, since the next move replaces it in storage.
var unread_text: Text? = none

task keep_unread_text {
  run while keeper.is_stand_in

  @unread_text = Storage.get(:local, keeper.save_key)
}

pub view UnreadSave() {
  text = @unread_text else return

  <div class="alert warning row" role="alert">
    <p>"Your saved game couldn't be read, so this is a new one."</p>
    <div class="row end">
      <button class="small" on.click={Files.download(File([text], "four-wings-old-save.txt"))}>
        "Download the old save"
      </button>
      <button class="small ghost" on.click={@unread_text = none}>"Dismiss"</button>
    </div>
  </div>
}
