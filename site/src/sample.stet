// The picture that a first visit opens on: a jellyfish, and a few beads waiting to be continued.
import ./bead { Bead }
import ./board { Dot, Stroke }
import ./curve { Point }
import ./design { Design }
import ./jar { Jar }
import ./shapes { arch, wave }

const coral = Bead { color: :coral, width: 6 }
const amber = Bead { color: :amber, width: 10 }
const gold = Bead { color: :gold, width: 3 }
const emerald = Bead { color: :emerald, width: 8 }
const seafoam = Bead { color: :seafoam, width: 3 }
const turquoise = Bead { color: :turquoise, width: 4 }
const cobalt = Bead { color: :cobalt, width: 6 }
const lavender = Bead { color: :lavender, width: 4 }
const amethyst = Bead { color: :amethyst, width: 8 }
const fuchsia = Bead { color: :fuchsia, width: 6 }
const rose = Bead { color: :rose, width: 4 }
const pearl = Bead { color: :pearl, width: 4 }

pub fn design() -> Design {
  var design = Design { jar: sample_jar(), is_list_own: false }
  add_bell(edit design)
  add_tentacles(edit design)
  for bead in [turquoise, gold, cobalt, emerald, cobalt] { design.place(bead) }
  design.focus = :loose(Dot { x: 1420, y: 800 })
  design
}

fn sample_jar() -> Jar {
  var jar = Jar()
  amounts = [
    (coral, 40), (amber, 12), (gold, 220), (emerald, 24), (seafoam, 160), (turquoise, 140),
    (cobalt, 70), (lavender, 110), (amethyst, 30), (fuchsia, 50), (rose, 100), (pearl, 150),
  ]
  for (bead, amount) in amounts { jar.set(bead, amount) }
  jar
}

fn add_bell(edit design: Design) {
  center = Point { x: 68.0, y: 66.0 }
  add(edit design, [lavender, fuchsia, lavender, gold, amethyst, gold], arch(center, 52.0, 52.0))
  add(edit design, [rose, rose, pearl, rose], arch(center, 43.5, 43.5))
  add(edit design, [rose, fuchsia, gold, coral, gold], arch(center, 36.0, 36.0))
  add(edit design, [gold, pearl, gold], arch(center, 28.5, 28.5))
  add(edit design, [coral, gold, amber, gold], arch(center, 19.5, 19.5))
  add(edit design, [gold], arch(center, 10.0, 10.0))
  rim = wave(Point { x: 12.0, y: 71.0 }, Point { x: 124.0, y: 71.0 }, 2.0, 4.5)
  add(edit design, [pearl, lavender, cobalt, lavender], rim)
}

fn add_tentacles(edit design: Design) {
  thin = [turquoise, seafoam, turquoise, seafoam, seafoam]
  thick = [amethyst, lavender, amethyst, lavender, lavender]
  middle = [fuchsia, rose, fuchsia, rose, rose]
  add(edit design, thin, tentacle(32.0, 17.0, 138.0))
  add(edit design, thick, tentacle(50.0, 41.0, 148.0))
  add(edit design, middle, tentacle(68.0, 67.0, 153.0))
  add(edit design, thick, tentacle(86.0, 92.0, 148.0))
  add(edit design, thin, tentacle(104.0, 117.0, 138.0))
}

fn tentacle(root_x: F64, tip_x: F64, tip_y: F64) -> Stroke {
  wave(Point { x: root_x, y: 76.0 }, Point { x: tip_x, y: tip_y }, 4.0, 1.6)
}

fn add(edit design: Design, start: [Bead], stroke: Stroke) {
  for bead in start { design.place(bead) }
  design.draw(stroke)
}
