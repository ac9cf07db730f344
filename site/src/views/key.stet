// How to read a song, and the map.
import ../draw/glyphs { mark_of }
import ../draw/sparrow { Plumage }
import ../rules/syllable { Pitch, Syllable }
import ./notation { SyllableMark, channels }

pub view Key() {
  <section class="key">
    <h3>"Key"</h3>
    <p>
      "Low "
      for pitch in Pitch.all {
        <SyllableMark sound={Syllable { shape: :whistle, pitch }}/>
      }
      " high"
    </p>
    <p>
      <SyllableMark
        sound={Syllable { shape: :chirp, pitch: :green }}
        mark={mark_of(:slip(:misheard))}
      />
      " A circled syllable is a copying slip."
    </p>
    <p>
      <SyllableMark sound={Syllable { shape: :chirp, pitch: :green }} mark={mark_of(:made_up)}/>
      " The first birds' syllables are underlined."
    </p>
    <p><span class="swatch catchy"></span>" A phrase on gold is catchy, and spreading."</p>
    <p>
      <svg class="syllable hatching" viewBox="0 0 20 20" aria-hidden="true">
        <path d="M1 6l3-3 4 3 4-3 4 3 3-3M1 12l3-3 4 3 4-3 4 3 3-3M1 18l3-3 4 3 4-3 4 3 3-3"/>
      </svg>
      " Hatching is road noise, masking low notes."
    </p>
    <p><BirdMark plumage={sparrow.fledgling}/>" A yellow bird is young, and still learning."</p>
    <p><BirdMark plumage={sparrow.elder}/>" A gray bird is old, and can be replaced."</p>
  </section>
}

view BirdMark(plumage: Plumage) {
  (red, green, blue) = channels(plumage.back)

  <svg class="syllable sparrow" viewBox="0 0 20 20" aria-hidden="true">
    <path
      d="M1 8l6 1.5 3.5-1.5a3.3 3.3 0 0 1 6.3-2l2.2 1-2.2 1.3c.5 4.5-2 7.2-5.8 7.2-3 0-4.7-1.5-5.5-3.5z"
      fill="rgb({red} {green} {blue})"
    />
    <path d="M10 15.5v3M12.5 15.5v3M14.3 6.5h.1"/>
  </svg>
}
