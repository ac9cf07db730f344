// Songs as they're written in the notebook, in the same shapes and colors as on the map.
import shading { Rgb }
import ../draw/glyphs { Mark, mark_of }
import ../draw/palette { pitch_color }
import ../rules/phrase { Phrase, Syllables, spell }
import ../rules/song { Part }
import ../rules/syllable { Shape, Syllable }

table outline(shape: Shape) -> Literal {
  :whistle => "M-9 0a9 9 0 1 0 18 0a9 9 0 1 0 -18 0"
  :trill   => "M0 -10.4L10.3 7.5H-10.3Z"
  :buzz    => "M-7.8 -7.8H7.8V7.8H-7.8Z"
  :chirp   => "M0 -11.2L9 0L0 11.2L-9 0Z"
  :slur    => "M-.2 -10A10 10 0 1 0 9.8 2.1A7.8 7.8 0 0 1 -.2 -10Z"
}

// A color's red, green and blue, as CSS counts them.
pub fn channels(color: Rgb) -> (Int, Int, Int) {
  bytes = color.to_srgb() * 255 + 0.5
  (bytes.r.to_int_clamped(0, 255), bytes.g.to_int_clamped(0, 255), bytes.b.to_int_clamped(0, 255))
}

view Figure(sound: Syllable, x: Int, y: Int, mark: Mark) {
  (red, green, blue) = channels(pitch_color(sound.pitch))

  <g transform="translate({x} {y})">
    match mark {
      :plain => {}
      :circled => <circle class="slip" r="13"/>
      :underlined => <rect class="made-up" x="-9" y="12" width="18" height="3" rx="1"/>
    }
    <path d={outline(sound.shape)} fill="rgb({red} {green} {blue})"/>
  </g>
}

pub view SyllableMark(sound: Syllable, mark: Mark = :plain) {
  <svg class="syllable" viewBox="-15 -15 30 30" aria-hidden="true">
    <Figure sound={sound} x={0} y={0} mark={mark}/>
  </svg>
}

pub view PhraseMark(syllables: Syllables, marks: [Mark] = [:plain, :plain]) {
  <svg class="phrase" viewBox="0 0 56 54" aria-hidden="true">
    for beat, sound in syllables key beat {
      <Figure sound={sound} x={16 + beat * 24} y={39 - Int(sound.pitch) * 5} mark={marks[beat]}/>
    }
  </svg>
}

pub view PhraseButton(phrase: Phrase, part: Part, is_traced: Bool, on.click) {
  <button
    class="plain tile"
    aria-label="Trace the {part.name} {spell(phrase.syllables)}"
    aria-pressed={is_traced}
    on.click={on.click()}
  >
    <PhraseMark syllables={phrase.syllables} marks={phrase.origins.map(mark_of)}/>
  </button>
}
