// The notebook beside the map.
import icons { Icon }
import ../sound/speaker
import ../state/life
import ../state/questions
import ../state/selection
import ../state/tools
import ./bird_card { BirdCard }
import ./chronicle { Chronicle }
import ./composer { Composer }
import ./dialects { Dialects }
import ./diary { Diary }
import ./key { Key }

pub view Notebook() {
  <aside class="notebook" id="notebook">
    <h1>"A Map of Sparrow Songs"</h1>
    // Each page begins at its top. On a phone, it's the whole notebook that scrolls.
    <div
      class="page"
      key={(tools.tool == :teach, selection.bird?.ring())}
      on.mount={Window.scroll("notebook", 0, 0)}
    >
      if tools.tool == :teach {
        <Composer/>
      } else if selection.bird is some(followed) {
        <BirdCard followed={followed}/>
        <Key/>
      } else {
        <Overview/>
      }
    </div>
    <Diary/>
    <footer>
      <button class="ghost small" aria-pressed={speaker.is_on} on.click={speaker.toggle()}>
        <Icon name={if speaker.is_on { icons.volume_2 } else { icons.volume_x }}/>
        "Sound"
      </button>
      <button
        class="ghost small"
        data-tip="Remove every hedge and road"
        disabled={life.is_past or life.landscape.is_bare()}
        on.click={questions.ask_to_clear_land()}
      >
        <Icon name={icons.eraser}/>
        "Clear the land"
      </button>
      <button
        class="ghost small"
        data-tip="Begin again with birds that have never heard a song"
        disabled={life.is_past}
        on.click={questions.ask_for_new_flock()}
      >
        <Icon name={icons.egg}/>
        "New flock"
      </button>
    </footer>
  </aside>
}

view Overview() {
  live census = life.world().census
  live first_days = life.history.first_days

  <div class="overview">
    <p class="about">
      "Young sparrows piece their songs together from their neighbors'. Each territory is painted in the color of its owner's song."
    </p>
    <Dialects latest={@census}/>
    <Chronicle first_days={@first_days}/>
    <Key/>
  </div>
}
