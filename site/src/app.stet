import icons { Icon }
import widgets/dialog
import widgets/menus
import widgets/tabs
import widgets/toasts
import widgets/tooltips
import ./design { Design }
import ./how_many_entry
import ./shapes { Shape }
import ./studio
import ./sheet { Sheet }
import ./size_dialog { MakePieceButton }
import ./strand_list { Status, StrandList }
import ./commands { CommandButton }
import ./easel { Easel }
import ./jar_panel { JarPanel }
import ./pattern_panel { PatternPanel }

// A list that's the beader's own is only replaced once she has agreed to lose that very list.
claim before Design.replace_jar(design, _) {
  not design.has_own_list() or any studio.agrees_to_lose(list) returned true { list == design.jar }
}

table Screen | label: Str {
  design     | "Design"
  threading  | "Threading order"
}

view Page() {
  var screen = Screen.design

  <div
    class="studio"
    on.mount={how_many_entry.follow_presses()}
    on.keydown={if @screen == :design { commands.press(event) }}
  >
    <header class="masthead">
      <h1>"From the Bead Jar"</h1>
      <p>"Start a pattern, draw a line, and the beads carry on."</p>
      <tabs.Tabs
        id="screens"
        aria-label="Screens"
        items={Screen.all}
        selected={@screen}
        on.select={@screen = value}
      >
        view label(choice) { {choice.label} }
      </tabs.Tabs>
    </header>
    <main>
      if studio.is_unreadable {
        <p class="alert warning unreadable" role="alert">
          "Your saved design couldn't be read, so this is the sample."
        </p>
      }
      <tabs.Panel id="screens">
        if @screen == :design { <Workbench/> } else { <Sheet/> }
      </tabs.Panel>
    </main>
    <dialog.ConfirmDialog/>
    <toasts.ToastList/>
    <tooltips.Tooltips/>
  </div>
}

view Workbench() {
  <div class="workbench">
    <div class="panels">
      <JarPanel/>
      <PatternPanel/>
    </div>
    <section class="stage" aria-labelledby="board-title">
      <header>
        <h2 id="board-title"><span class="step">"3"</span>"Draw onward"</h2>
        <ShapeMenu/>
        <MakePieceButton/>
        <CommandButton command={:undo}/>
        <CommandButton command={:redo}/>
        <CommandButton command={:clear}/>
      </header>
      <Easel/>
      <Status/>
      <StrandList/>
    </section>
  </div>
}

view ShapeMenu() {
  <menus.Menu class="ghost small command adds" aria-label="Draw a shape">
    view label() { <Icon name={icons.shapes}/><span>"Draw a shape"</span> }
    for shape in Shape.all {
      <menus.MenuItem on.click={studio.draw_shape(shape)}>{shape.label}</menus.MenuItem>
    }
  </menus.Menu>
}
