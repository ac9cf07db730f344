// The page: a map, with its tools below and a notebook beside it.
import widgets/toasts { ToastList }
import widgets/tooltips { Tooltips }
import ./state/keys
import ./views/map { MapCanvas }
import ./views/notebook { Notebook }
import ./views/toolbar { Toolbar }

view Page() {
  <main class="light" on.keydown={keys.press(event)}>
    <MapCanvas/>
    <Toolbar/>
    <Notebook/>
    <Tooltips/>
    <ToastList/>
  </main>
}
