// The selected animal, close up.
import browser
import widgets/dialog
import ../flight
import ../keeper
import ../paint/plate
import ../paint/shapes { Point }
import ../rules/anatomy { Socket }
import ../rules/animal { Animal }
import ../rules/game { molt_cost }
import ../rules/genes { Genes, Pace }
import ../rules/journey
import ../rules/nest
import ../rules/plumage { Plumage }
import ../shown
import ./words

pub view Specimen(animal: Animal) {
  var picked: Socket? = none

  task repaint {
    restart on animal, @picked

    await next_draw()
    pen = document.element("canvas#plate").get_context("2d") else return
    plate.paint(pen, animal, @picked)
  }

  fn pick(event: PointerEvent) {
    scale = F64(plate.width) / event.width
    @picked = plate.socket_at(animal, Point(event.x * scale, event.y * scale))
  }

  <aside class="sheet specimen" aria-label="Close-up">
    <header><h2>{animal.name}</h2><p class="muted">{words.lineage(animal)}</p></header>
    <canvas
      id="plate"
      width={plate.width}
      height={plate.height}
      role="img"
      aria-label="{animal.name}'s four wings"
      on.pointermove={pick(event)}
      on.pointerdown={pick(event)}
    ></canvas>
    <Figures animal={animal}/>
    <MoltStrip plumage={animal.plumage} picked={edit @picked}/>
    <Traits genes={animal.genes}/>
    <div class="choices">
      <button
        class="small ghost"
        disabled={flight.is_under_way or not shown.game.can_start_molt(animal.id)}
        on.click={ask_to_molt(animal.id, animal.name, animal.genes.pace)}
      >
        "Molt now"
      </button>
      <button
        class="small ghost"
        disabled={flight.is_under_way or not nest.can_release(shown.game)}
        on.click={ask_to_release(animal.id, animal.name)}
      >
        "Release {animal.name}"
      </button>
      if animal.is_molting() { <small>"{animal.name} is molting already."</small> }
    </div>
  </aside>
}

action ask_to_molt(id: Int, name: Text, pace: Pace) {
  skip if running

  if await dialog.confirm(
    "Start {name}'s molt?",
    detail: "{pace.with_noun("feather falls", "feathers fall")} now, and it costs {molt_cost} food.",
    accept: "Molt",
    decline: "Wait",
  ) {
    keeper.start_molt(id)
  }
}

action ask_to_release(id: Int, name: Text) {
  skip if running

  detail = "It will live wild, and won't come back. That's one mouth fewer to feed."
  if await dialog.confirm(
    "Release {name}?",
    detail: detail,
    accept: "Release",
    decline: "Keep",
    is_destructive: true,
  ) {
    keeper.release(id)
  }
}

view Figures(animal: Animal) {
  live wings = animal.wings()

  <dl class="figures">
    <div>
      <dt>"Lift"</dt>
      <dd><b>"{@wings.lift()}%"</b><small>"{animal.plumage.weak_count()} weak"</small></dd>
    </div>
    <div>
      <dt>"Balance"</dt>
      if animal.plumage.is_bare() {
        <dd><b>"—"</b><small>"no feathers"</small></dd>
      } else {
        <dd><b>"{@wings.balance()}%"</b><small>{words.trim(@wings)}</small></dd>
      }
    </div>
    <div>
      <dt>"Glide"</dt>
      <dd>
        <b>"{words.ratio(@wings.glide())} : 1"</b>
        <small>
          "it thinks {words.ratio(journey.estimate(@wings.glide(), animal.genes.nerve))}"
        </small>
      </dd>
    </div>
  </dl>
}

// The sockets in the order that they're molted. It's also how a keyboard picks a feather.
view MoltStrip(plumage: Plumage, edit picked: Socket?) {
  <div>
    <h3>"Molt order"</h3>
    <div class="molt" role="group" aria-label="Molt order">
      for turn, socket in plumage.order.sockets key socket {
        held = plumage.feathers[socket]
        <button
          class="plain"
          class.gap={held is none}
          class.growing={held?.is_grown() == false}
          class.weak={held?.is_weak() == true}
          class.next={turn == plumage.turn and not plumage.is_bare()}
          aria-label={words.socket_name(socket)}
          aria-pressed={@picked == socket}
          on.pointerenter={@picked = socket}
          on.click={@picked = socket}
        ></button>
      }
    </div>
    <p class="caption" aria-live="polite">
      if @picked is some(socket) {
        "{words.socket_name(socket)}: {words.feather_state(plumage.feathers[socket])}"
      } else if plumage.is_bare() {
        "Its first feathers start this week."
      } else {
        "{words.socket_name(plumage.order.sockets[plumage.turn])} falls next. Point at a feather to see how it grew."
      }
    </p>
  </div>
}

pub view Traits(genes: Genes) {
  <dl class="traits">
    <dt>"Feathers"</dt><dd>"{genes.reach}% of usual length"</dd>
    <dt>"Molt"</dt><dd>{words.molt(genes)}</dd>
    <dt>"Nerve"</dt><dd>{words.judgment(genes.nerve)}</dd>
  </dl>
}
