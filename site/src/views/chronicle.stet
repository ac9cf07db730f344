// The timeline's years as a ribbon, in which each of the map's colors swells and dwindles.
import ../draw/palette { hue_count }
import ../history/island { Island }
import ../rules/census { Census }
import ../rules/territories
import ./notation { channels }

// For each hue, how many territories are painted in it or in an earlier one.
fn running_totals(census: Census) -> List<Int> {
  var totals = List.filled(hue_count, 0)
  for dialect in census.dialects {
    for hue in palette.nearest_hue(dialect.tune)..hue_count { totals[hue] += dialect.singers.size }
  }

  totals
}

// The area from the top of the ribbon down to the lower edge of one hue's band.
fn area_above(hue: Int, totals: [List<Int>]) -> Text {
  edge = List.filled_by(totals.size, at => "{at},{totals[at][hue]}")
  "0,0 {edge.join(" ")} {totals.size - 1},0"
}

pub view Chronicle(first_days: [Frozen<Island>]) {
  totals = first_days.map(day => running_totals(day.world.census))
  [first, .., last] = first_days else return

  <section class="chronicle">
    <h3>"The map's colors over the years"</h3>
    <svg
      viewBox="0 0 {first_days.size - 1} {territories.count}"
      preserveAspectRatio="none"
      role="img"
      aria-label="How much of the map was each color, from year {first.year()} to year {last.year()}"
    >
      for hue in reverse 0..hue_count {
        (red, green, blue) = channels(palette.hue_color(hue))
        <polygon points={area_above(hue, totals)} fill="rgb({red} {green} {blue})"/>
      }
    </svg>
    <p><span>"Year {first.year()}"</span><span>"Year {last.year()}"</span></p>
  </section>
}

expect area_above(1, [[3, 5, 9], [0, 7, 9]]) == "0,0 0,5 1,7 1,0"
