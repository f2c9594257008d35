// The jar, from which beads are picked to start a pattern.
import ./bead { Bead }
import ./studio
import ./swatch { Swatch }

pub view JarPanel() {
  live beads = studio.design.jar.beads()

  <section aria-labelledby="jar-title">
    <header>
      <h2 id="jar-title"><span class="step">"1"</span>"Pick a few beads"</h2>
    </header>
    if @beads.is_empty() {
      <p class="empty">
        "Your jar is empty. List the beads that you have, or shake out an assortment."
      </p>
    }
    <div class="tiles">
      for bead in @beads key bead.name() { <Tile bead={bead}/> }
    </div>
  </section>
}

view Tile(bead: Bead) {
  live left = studio.plan.left.amount(bead)
  live held = studio.design.jar.amount(bead)

  <button
    class="tile plain"
    class.spent={@left == 0}
    aria-label="Place {bead.name()}"
    aria-description="{@left} of {@held} left"
    on.click={studio.place(bead)}
  >
    <span class="well"><Swatch bead={bead}/></span>
    <span class="name">{bead.color.label}<small>"{bead.width} mm"</small></span>
    <span class="left">"{@left}"</span>
    <span class="level" style.width="{100 * @left / max(1, @held)}%"></span>
  </button>
}
