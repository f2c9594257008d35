// Beads outside the canvas, drawn by CSS. A parent sets `--per-mm` to scale them.
import ./bead { Bead }

pub view Swatch(bead: Bead) {
  <span
    class="swatch {bead.color.finish.name}"
    style.--glass="rgb({bead.color.red} {bead.color.green} {bead.color.blue})"
    style.--mm={bead.width}
  ></span>
}

pub view NamedSwatch(bead: Bead) {
  <span class="named"><span class="well"><Swatch bead={bead}/></span>{bead.name()}</span>
}

// Beads on a short length of thread. `label` is what a screen reader says.
pub view Thread(beads: [Bead], label: Str) {
  <span class="thread" role="img" aria-label={label}>
    for i, bead in beads key i { <Swatch bead={bead}/> }
  </span>
}
