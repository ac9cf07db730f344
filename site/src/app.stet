// The page: a map, with its timeline and tools below and a notebook beside it.
import widgets/dialog
import widgets/toasts { ToastList }
import widgets/tooltips { Tooltips }
import ./history/history
import ./map/opening
import ./rules/memory
import ./rules/phrase
import ./rules/world
import ./state/keys
import ./state/life
import ./state/marker
import ./state/pointer
import ./state/teaching
import ./state/tools
import ./state/undoing
import ./views/map { MapCanvas }
import ./views/notebook { Notebook }
import ./views/questions { Questions }
import ./views/timeline { Timeline }
import ./views/toolbar { Toolbar }

// Nothing is marked as the viewer's unless they taught it, and only a new flock makes up its songs.
claim never uses phrase.Phrase.taught except [teaching.teach_near]
claim before teaching.teach_near(_) { tools.tool == :teach }
claim never uses phrase.Phrase.made_up except [world.World.new]

// Only the pointer and the marker touch the map, and the marker only where it's in view.
claim never uses tools.tap except [pointer.lift, marker.tap]

// The land is only cleared, the flock replaced or the later years dropped once the viewer agrees.
claim before life.clear_land() { dialog.confirm returned true }
claim before life.start_over() { dialog.confirm returned true }
claim before life.go_on() { dialog.confirm returned true }
claim never uses history.History.go_on except [life.go_on]
claim never uses history.History.new except [opening.history, life.start_over]

// Nothing but Undo makes a pupil forget.
claim never uses memory.Memory.forget except [undoing.undo]

view Page() {
  <main class="light" on.keydown={keys.press(event)}>
    <MapCanvas/>
    <Timeline/>
    <Toolbar/>
    <Notebook/>
    <Questions/>
    <Tooltips/>
    <ToastList/>
  </main>
}
