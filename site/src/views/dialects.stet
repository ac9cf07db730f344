// The largest dialects at the latest census.
import widgets/toasts
import ../draw/palette
import ../rules/census { Census, Dialect }
import ../rules/phrase { spell }
import ../rules/song { Part }
import ../state/life
import ../state/selection
import ../state/tools
import ./notation { PhraseMark, channels }

const dialects_listed = 6

pub view Dialects(latest: Census) {
  <section class="dialects">
    <h3>"Commonest of {latest.dialects.size.with_noun("song", "songs")} in year {latest.year}"</h3>
    <ul class="songs">
      for at, dialect in latest.dialects[..min(dialects_listed, latest.dialects.size)] key at {
        <Row dialect={dialect}/>
      }
    </ul>
  </section>
}

view Row(dialect: Dialect) {
  (red, green, blue) = channels(palette.wash(dialect.tune))

  <li>
    <span class="swatch" style.background-color="rgb({red} {green} {blue})"></span>
    <div class="tiles">
      for part in Part.all {
        syllables = dialect.tune[Int(part)]
        <button
          class="plain tile"
          aria-label="Trace the {part.name} {spell(syllables)}"
          on.click={trace_in(dialect, part)}
        >
          <PhraseMark syllables={syllables}/>
        </button>
      }
    </div>
    <span class="count">{dialect.singers.size.with_noun("bird", "birds")}</span>
  </li>
}

fn trace_in(dialect: Dialect, part: Part) {
  singer = dialect.newest_singer(life.world().flock)
    else return toasts.show("Its last singer has just flown.")
  tools.choose(:listen)
  selection.trace_owner(singer, part)
}
