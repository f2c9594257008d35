// The beads that start the current pattern, and the rules that could continue them.
import ./commands { CommandButton }
import ./design { Pattern }
import ./how_many { HowMany }
import ./rule { Rule }
import ./size_dialog { ResizeButton }
import ./studio
import ./swatch { Thread }
import ./wording

// This many of even the smallest beads run off the end of a preview.
const preview_size = 80

pub view PatternPanel() {
  <section aria-labelledby="pattern-title">
    <header>
      <h2 id="pattern-title"><span class="step">"2"</span>"Choose a rule"</h2>
      if studio.design.focus is :loose(_) {
        <CommandButton command={:take_back}/>
        <CommandButton command={:start_over}/>
      }
      if studio.selected is not none { <CommandButton command={:unstring}/> }
    </header>
    if studio.design.pattern is some(pattern) {
      <Start pattern={pattern}/>
      if studio.selected is some(planned) and planned.strand.form is :piece(piece) {
        <div class="asked">
          <span class="caption">{wording.asked_text(piece.asked)}</span>
          <ResizeButton key={planned.strand.id} id={planned.strand.id} asked={piece.asked}/>
        </div>
      }
      if studio.selected is some(planned) {
        <HowMany
          key={planned.strand.id}
          id={planned.strand.id}
          strand_name={studio.strand_name(planned)}
          copies={planned.strand.copies}
        />
      }
      <div class="offers" role="group" aria-label="Rules, shortest first">
        for i, rule in studio.offers key i {
          <Offer rule={rule} is_shortest={i == 0} is_chosen={rule == pattern.rule}/>
        }
      </div>
    } else {
      <p class="empty">
        "Pick beads from the jar, one after another. You'll see here whether they repeat, mirror or grow."
      </p>
    }
  </section>
}

view Start(pattern: Pattern) {
  live length = pattern.start.sum(bead => Int(bead.width))

  <div class="start" style.--length={@length}>
    <span class="caption">
      if studio.selected is some(planned) { {studio.strand_name(planned)} } else { "Your start" }
    </span>
    <Thread beads={pattern.start} label={wording.names_text(pattern.start)}/>
  </div>
}

view Offer(rule: Rule, is_shortest: Bool, is_chosen: Bool) {
  live beads = rule.first(preview_size)

  <button
    class="offer plain"
    aria-label={rule.kind().label}
    aria-description={wording.rule_text(rule)}
    aria-pressed={is_chosen}
    on.click={studio.choose(rule)}
  >
    <span class="words"><strong>{rule.kind().label}</strong>" {wording.rule_text(rule)}"</span>
    <span class="length" class.shortest={is_shortest}>
      if is_shortest { "Shortest: " }
      {wording.beads_text(rule.length())}
    </span>
    <Thread beads={@beads} label={wording.names_text(@beads[..12])}/>
  </button>
}
