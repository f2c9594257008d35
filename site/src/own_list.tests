// Takes the page through generated steps, beside a plain model of whose list is in the jar.
import random
import test_tabs { BrowserTab }
import ./helpers { Letter }
import ./page_helpers { open_with, question, save_elsewhere, saved_design }

with test_tabs

type Answer = keep | escape | go_ahead

// When another tab types an amount, which this one doesn't hear of.
type OtherTab = idle | before_the_click | during_the_question

type Step =
  | add(OtherTab)
  | retype(OtherTab)
  | remove(OtherTab)
  | clear_board
  | undo
  | redo
  | reload
  | shake(Answer, OtherTab)
  | empty(Answer, OtherTab)

data Listed { amounts: Map<Text, Int> = Map(), is_own: Bool = false }

data Model { now: Listed = Listed {}, past: List<Listed> = [], future: List<Listed> = [] }

fn Model.record(edit self, take next: Listed) { self = Model { now: next, past: @past + [@now] } }

fn amounts_in(tab: BrowserTab) -> Map<Text, Int> {
  jar = saved_design(tab).jar
  Map.of(jar.beads(), bead => (bead.name(), Int(jar.amount(bead))))
}

fn type_elsewhere(tab: BrowserTab, edit model: Model) {
  var design = saved_design(tab), amounts = model.now.amounts
  amounts.get_or_insert("Ruby 4 mm", 0) += 7
  design.set_amount(Letter.r.bead, amounts.get("Ruby 4 mm") else 0)
  save_elsewhere(tab, design, is_heard: false)
  model = Model { now: Listed { amounts, is_own: true } }
}

fn expect_question(tab: BrowserTab, model: Model) {
  size = model.now.amounts.size
  kinds = if size == 1 { "1 kind" } else { "{size} kinds" }
  expect question(tab) == "You'd lose the {kinds} of bead in your list."
}

// Clicks a button that replaces the list, and returns whether it should have gone ahead.
fn try_replacing(
  tab: BrowserTab,
  edit model: Model,
  button: Str,
  accept: Str,
  answer: Answer,
  other: OtherTab,
) -> Bool {
  if other == :before_the_click { type_elsewhere(tab, edit model) }
  tab.click(button)
  if not model.now.is_own or model.now.amounts.is_empty() { return true }
  expect_question(tab, model)

  // What she agreed to lose isn't what's there now.
  if other == :during_the_question {
    type_elsewhere(tab, edit model)
    tab.click(accept)
    expect_question(tab, model)
  }

  match answer {
    :keep => tab.click("Keep my list")
    :escape => tab.press("escape")
    :go_ahead => tab.click(accept)
  }

  answer == :go_ahead
}

// Whatever she does in the list applies to the newest one, and makes it hers.
fn edit_list(tab: BrowserTab, edit model: Model, other: OtherTab, steps: fn(edit Map<Text, Int>)) {
  tab.click("List my beads")
  if other != :idle { type_elsewhere(tab, edit model) }
  var amounts = model.now.amounts
  steps(edit amounts)
  tab.click("Done")
  model.record(Listed { amounts, is_own: true })
}

fn take_step(tab: BrowserTab, edit model: Model, step: Step) {
  first = copy model.now.amounts.keys().first()
  match step {
    :add(other) => edit_list(tab, edit model, other, amounts => {
      tab.click("Add Ruby 4 mm")
      amounts.get_or_insert("Ruby 4 mm", 0) += 50
    })
    :retype(other) => if first is some(name) {
      edit_list(tab, edit model, other, amounts => {
        amounts.get_or_insert(name, 0) += 1
        tab.type("Amount of {name}", "{amounts.get(name) else 0}")
      })
    }
    :remove(other) => if first is some(name) {
      edit_list(tab, edit model, other, amounts => {
        tab.click("Remove {name}")
        amounts.swap_remove(name)
      })
    }
    :clear_board => {
      name = first else return
      for button in ["Place {name}", "Clear board"] {
        tab.click(button)
        model.record(model.now)
      }
    }
    :undo => {
      earlier = model.past.pop() else return
      tab.click("Undo")
      model.future.push(replace(edit model.now, earlier))
    }
    :redo => {
      later = model.future.pop() else return
      tab.click("Redo")
      model.past.push(replace(edit model.now, later))
    }
    :reload => {
      tab.reload()
      model = Model { now: model.now }
    }
    :shake(answer, other) => if try_replacing(
      tab,
      edit model,
      "Shake",
      "Replace it",
      answer,
      other,
    ) {
      expect amounts_in(tab).size == 12 and amounts_in(tab) != model.now.amounts
      model.record(Listed { amounts: amounts_in(tab) })
    }
    :empty(answer, other) => {
      if first is none { return }
      tab.click("List my beads")
      if try_replacing(tab, edit model, "Empty the jar", "Empty it", answer, other) {
        model.record(Listed {})
      }

      tab.click("Done")
    }
  }
}

// Every way of asking and answering, in any order, each after up to three other steps.
fn steps_from(seed: Int) -> List<Step> {
  var rng = random.new(seed), replacing = List<Step>(), steps = List<Step>()
  for answer in Answer.all {
    for other in OtherTab.all {
      replacing.extend([:shake(answer, other), :empty(answer, other)])
    }
  }

  rng.shuffle(edit replacing)
  var others: List<Step> = [:clear_board, :undo, :undo, :undo, :redo, :redo, :reload]
  for other in [OtherTab.idle, OtherTab.before_the_click] {
    others.extend([:add(other), :retype(other), :remove(other)])
  }

  for step in replacing { steps.extend(rng.sample(others, rng.below(4)) + [step]) }
  steps
}

test "her list holds what she put in it from any tab, until she agrees to lose it" {
  set_time_limit(120s)
  tab = open_with([])
  var model = Model {}
  for step in steps_from(each(1..=6)) {
    take_step(tab, edit model, step)
    expect question(tab) == "" and amounts_in(tab) == model.now.amounts
    expect tab.is_disabled("Undo") == model.past.is_empty()
    expect tab.is_disabled("Redo") == model.future.is_empty()
  }
}
