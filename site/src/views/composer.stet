// Where the viewer composes a phrase to teach.
import ../rules/phrase { Beat, spell }
import ../rules/song { Part }
import ../rules/syllable { Pitch, Shape, Syllable }
import ../state/teaching
import ./notation { PhraseMark, SyllableMark }

pub view Composer() {
  <article class="composer">
    <h2>"Compose a phrase"</h2>
    <div class="own-song">
      <div class="tile"><PhraseMark syllables={teaching.syllables}/></div>
      <p class="spelling">{spell(teaching.syllables)}</p>
    </div>
    <SyllablePicker beat={0} title="First"/>
    <SyllablePicker beat={1} title="Second"/>
    <h3>"Its place in the song"</h3>
    <div class="segmented" role="group" aria-label="Its place in the song">
      for part in Part.all {
        <button aria-pressed={part == teaching.part} on.click={teaching.set_part(part)}>
          {part.name}
        </button>
      }
    </div>
    <p class="aside">
      "Now touch a young, yellow bird. Your phrase will be catchy for ten years, and then has to hold its own. Beside a road, blue and violet notes are lost."
    </p>
  </article>
}

view SyllablePicker(beat: Beat, title: Str) {
  chosen = teaching.syllables[beat]

  <h3>"{title} syllable"</h3>
  <div class="tiles">
    for shape in Shape.all {
      <Choice beat={beat} sound={Syllable { ..chosen, shape }} label="{title} shape: {shape.name}"/>
    }
  </div>
  <div class="tiles">
    for pitch in Pitch.all {
      <Choice beat={beat} sound={Syllable { ..chosen, pitch }} label="{title} pitch: {pitch.name}"/>
    }
  </div>
}

view Choice(beat: Beat, sound: Syllable, label: Str) {
  <button
    class="plain tile"
    aria-label={label}
    aria-pressed={sound == teaching.syllables[beat]}
    on.click={teaching.set_syllable(beat, sound)}
  >
    <SyllableMark sound={sound}/>
  </button>
}
