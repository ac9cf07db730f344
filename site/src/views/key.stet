// How to read a song.
import ../draw/glyphs { mark_of }
import ../rules/syllable { Pitch, Syllable }
import ./notation { SyllableMark }

pub view Key() {
  <section class="key">
    <h3>"Reading a song"</h3>
    <p>
      "Low "
      for pitch in Pitch.all {
        <SyllableMark sound={Syllable { shape: :whistle, pitch }}/>
      }
      " high"
    </p>
    <p>
      <SyllableMark
        sound={Syllable { shape: :chirp, pitch: :green }}
        mark={mark_of(:slip(:misheard))}
      />
      " A circled syllable is a copying slip."
    </p>
    <p>
      <SyllableMark sound={Syllable { shape: :chirp, pitch: :green }} mark={mark_of(:made_up)}/>
      " The first birds' syllables are underlined."
    </p>
    <p><span class="swatch catchy"></span>" A phrase on gold is catchy, and spreading."</p>
  </section>
}
