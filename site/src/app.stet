// The page: a map, with a notebook beside it.
import ./views/map { MapCanvas }

view Page() {
  <main>
    <MapCanvas/>
  </main>
}
