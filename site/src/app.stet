// A game about raising microraptors. Its rules are in rules/, and keeper.stet has the saved game.
import widgets/dialog
import widgets/toasts
import widgets/tooltips
import ./double_press
import ./keeper
import ./perching
import ./rules/game { Game }
import ./rules/nest
import ./scrolling
import ./selection
import ./views/desk { Desk }
import ./views/guide { GameButtons }
import ./views/progress { Cheers, NextGoal }
import ./views/specimen { Specimen }
import ./views/unread { UnreadSave }
import ./views/week { Almanac, FlightBar }
import ./views/woods { Woods }

// The player has to agree before a molt is started, an animal released or a game thrown away.
claim before keeper.start_molt(_) { dialog.confirm returned true }
claim before Game.start_molt(_, _) { dialog.confirm returned true }
claim before keeper.release(_) { dialog.confirm returned true }
claim before nest.release(_, _) { dialog.confirm returned true }
claim before keeper.start_over() { dialog.confirm returned true }

view Page() {
  <div
    class="page light"
    style.min-height="calc(100dvh + {scrolling.room}px)"
    on.keydown.escape={perching.cancel_drag()}
    on.mount={
      double_press.drop_second_halves()
      scrolling.watch()
    }
  >
    <header class="masthead">
      <div class="title">
        <h1>"Four Wings to Feather"</h1><p>"Raise microraptors that stay airborne all year."</p>
      </div>
      <Almanac/>
      <GameButtons/>
    </header>
    <UnreadSave/>
    <main class="board">
      <section class="sheet forest" aria-label="Forest"><Woods/><FlightBar/></section>
      <Desk/>
      <div class="margin" id="close-up">
        <Specimen key={selection.outing.animal.id} animal={selection.outing.animal}/>
        <NextGoal/>
      </div>
    </main>
    <Cheers/>
    <dialog.ConfirmDialog/>
    <toasts.ToastList/>
    <tooltips.Tooltips/>
  </div>
}
