// The jar, from which beads are picked to start a pattern.
import icons { Icon }
import ./bead { Bead }
import ./jar_editor { JarEditor }
import ./jar_picture { JarPicture }
import ./studio
import ./swatch { Swatch }
import ./wording

pub view JarPanel() {
  var is_editing = false
  live beads = studio.design.jar.beads()

  <section aria-labelledby="jar-title">
    <header>
      <h2 id="jar-title"><span class="step">"1"</span>"Pick a few beads"</h2>
    </header>
    if @beads.is_empty() {
      <p class="empty">
        "Your jar is empty. List the beads that you have, or shake out an assortment."
      </p>
    }
    <div class="tiles">
      for bead in @beads key bead.name() { <Tile bead={bead}/> }
    </div>
    <JarBar on.edit={@is_editing = true}/>
    if @is_editing { <JarEditor on.close={@is_editing = false}/> }
  </section>
}

view JarBar(on.edit) {
  action shake() {
    skip if running

    if await studio.shake_jar() { rattle() }
  }

  // The jar rattles for as long as this runs.
  action rattle() {
    restart if running

    await sleep(500ms)
  }

  <div class="jar-bar">
    <div class="jar" class.rattling={rattle.running}><JarPicture/></div>
    <p id="jar-total">
      <strong>{wording.beads_text(studio.plan.left.total())}</strong>
      " left of {studio.design.jar.total().with_commas()}"
    </p>
    <button class="small" on.click={on.edit()}>
      <Icon name={icons.list_plus}/>"List my beads"
    </button>
    <button class="small" data-tip="Swap the jar for a random assortment" on.click={shake()}>
      <Icon name={icons.dices}/>"Shake"
    </button>
  </div>
}

view Tile(bead: Bead) {
  live left = studio.plan.left.amount(bead)
  live held = studio.design.jar.amount(bead)

  <button
    class="tile plain"
    class.spent={@left == 0}
    aria-label="Place {bead.name()}"
    aria-description="{@left} of {@held} left"
    on.click={studio.place(bead)}
  >
    <span class="well"><Swatch bead={bead}/></span>
    <span class="name">{bead.color.label}<small>"{bead.width} mm"</small></span>
    <span class="left">"{@left}"</span>
    <span class="level" style.width="{100 * @left / max(1, @held)}%"></span>
  </button>
}
