// Who sings what the viewer taught. That goes by descent, and never by sound.
import ./flock { Flock }
import ./phrase { Beat, Lesson, Phrase, Syllables, source_of }
import ./song { Part }
import ./territories { Territory }

// One of the viewer's lessons. No bird takes two for a part, so no two are equal.
pub data Gift { part: Part, syllables: Syllables, lesson: Lesson }

// The owners who have both of a lesson's syllables, and those who have just one.
pub data Singers { whole: Set<Territory> = Set(), in_part: Set<Territory> = Set() }

// A lesson that no owner sings any of is left out.
pub fn singers_by_gift(flock: Flock) -> Map<Gift, Singers> {
  var found = Map<Gift, Singers>()
  for territory in 0..territories.count {
    for part in Part.all {
      sung = flock.owners[territory].song.phrase(part)
      (first, second) = (gift_behind(sung, part, 0), gift_behind(sung, part, 1))

      // A phrase is copied in one piece, so its syllables can't come from two lessons.
      gift = first else second else continue
      edit singers = found.get_or_insert(gift, Singers {})
      if first == second { singers.whole.add(territory) } else { singers.in_part.add(territory) }
    }
  }

  found
}

fn gift_behind(sung: Frozen<Phrase>, part: Part, beat: Beat) -> Gift? {
  source = source_of(sung, beat)
  if source.origins[beat] != :viewer { return none }
  Gift { part, syllables: source.syllables, lesson: source.lesson }
}
