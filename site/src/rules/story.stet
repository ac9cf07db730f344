// A trail in words.
import ./calendar { year_of }
import ./phrase { Beat, Origin, Phrase }
import ./ring { name_of }
import ./syllable { Syllable }
import ./trail { Leg }

// A line that has syllables tells how they began.
pub data Line { year: Int?, syllables: List<(Syllable, Origin)> = [], text: Text }

pub fn tell(legs: [Leg], phrase: Phrase) -> List<Line> {
  var lines = List<Line>()
  for leg in legs {
    lines.append(beginnings(leg))

    // The last bird of a leg has a line of its own.
    if leg.copies > 1 {
      lines.push(Line {
        year: none,
        text: "Handed down through {(leg.copies - 1).with_noun("bird", "birds")}.",
      })
    }
  }

  if legs.last()?.copies != 0 and phrase.model is some(model) {
    text = "{name_of(phrase.learning.ring)} learned it from {name_of(model.learning.ring)}."
    lines.push(Line { year: year_of(phrase.learning.day), text })
  }

  lines
}

// Syllables that began in the same way share a line.
fn beginnings(leg: Leg) -> List<Line> {
  origins = leg.source.origins
  groups: List<List<Beat>> = if origins[0] == origins[1] {
    [leg.beats]
  } else {
    leg.beats.map(beat => [beat])
  }

  groups.map(beats => Line {
    year: year_of(leg.source.learning.day),
    syllables: beats.map(beat => (leg.source.syllables[beat], origins[beat])),
    text: beginning(leg.source, beats),
  })
}

fn beginning(source: Phrase, beats: [Beat]) -> Text {
  (name, sung) = (name_of(source.learning.ring), quote(source, beats))
  heard = source.model.map(model => quote(model, beats)) else ""
  match source.origins[beats[0]] {
    :viewer => "You taught {sung} to {name}."
    :made_up => "{name} had no tutor, and made up {sung}."
    :slip(:misheard) => "{name} slipped, and copied {heard} as {sung}."
    :slip(:masked) => "{name} lost {heard} in the traffic, and sang {sung}."
    :tutor => panic("a leg doesn't begin with a copy")
  }
}

fn quote(phrase: Phrase, beats: [Beat]) -> Text {
  "“{beats.map(beat => phrase.syllables[beat].spelling()).join("-")}”"
}
