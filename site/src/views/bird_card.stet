// The notebook's page for the bird that's being followed.
import icons { Icon }
import ../draw/glyphs { mark_of }
import ../rules/bird { Bird }
import ../rules/calendar { year_of }
import ../rules/flock { Adult }
import ../rules/phrase { Phrase }
import ../rules/ring { name_of }
import ../rules/song { Part, Song }
import ../rules/story
import ../rules/youngster { Stage, Youngster }
import ../state/life
import ../state/selection
import ./notation { PhraseButton, SyllableMark }

table doing(stage: Stage) -> Str {
  :listening  => "A young bird, listening to the adults nearby."
  :practicing => "A young bird, joining what it heard into songs."
  :searching  => "A young bird, looking for a territory where it will be understood."
  :leaving    => "A young bird that found no territory."
}

fn status(followed: Bird) -> Text {
  match followed {
    :young(youngster) => doing(if selection.has_left { :leaving } else { youngster.stage })
    :grown(adult) => {
      since = "year {year_of(adult.settled_on)}"
      if selection.has_left { return "Sang here from {since}, and has now flown." }
      if life.world().today >= adult.old_from {
        return "Has sung here since {since}, and is now old."
      }

      "Has sung here since {since}."
    }
  }
}

pub view BirdCard(followed: Bird) {
  <article class="bird">
    <header>
      <h2>{name_of(followed.ring())} <small>" ring {followed.ring()}"</small></h2>
      <button class="ghost icon small" aria-label="Close" on.click={selection.close_card()}>
        <Icon name={icons.x}/>
      </button>
    </header>
    <p class="doing">{status(followed)}</p>
    match followed {
      :young(youngster) => <Upbringing youngster={youngster}/>
      :grown(adult) => <Career adult={adult}/>
    }
  </article>
}

view Career(adult: Adult) {
  <div class="own-song">
    <SongTiles sung={adult.song}/>
    <p class="spelling">{song.spell(adult.song.tune())}</p>
  </div>
  <Story/>
  if not adult.auditions.is_empty() {
    <h3>"What it practiced"</h3>
    <ul class="songs auditions">
      for at, audition in adult.auditions key at {
        is_kept = audition.song.tune() == adult.song.tune()
        <li class.kept={is_kept}>
          <SongTiles sung={audition.song}/>
          <span>
            "{audition.score} in common" if is_kept { ", kept" }
          </span>
        </li>
      }
    </ul>
    <p class="aside">
      "It kept the song that had the most syllables in common with its new neighbors."
    </p>
  }
}

view Upbringing(youngster: Youngster) {
  memory = youngster.memory

  <h3>"What it has heard"</h3>
  <ul class="songs heard">
    for part, given in memory.taught key part {
      <li><Tile phrase={given} part={part}/><span>"from you"</span></li>
    }
    for known in memory.heard key known.tutor {
      <li><SongTiles sung={known.song}/><span>"from {name_of(known.tutor)}"</span></li>
    }
  </ul>
  if memory.heard.is_empty() and memory.taught.size == 0 { <p class="aside">"Nothing yet."</p> }
  if not memory.practiced.is_empty() {
    <h3>"What it's practicing"</h3>
    <ul class="songs practiced">
      for at, attempt in memory.practiced key at { <li><SongTiles sung={attempt}/></li> }
    </ul>
  }
  <Story/>
}

view SongTiles(sung: Song) {
  <div class="tiles">
    for part in Part.all { <Tile phrase={sung.phrase(part)} part={part}/> }
  </div>
}

view Tile(phrase: Frozen<Phrase>, part: Part) {
  is_traced =
    selection.trail is some(trail) and trail.part == part and trail.phrase.is_same_as(phrase)

  <PhraseButton
    phrase={phrase}
    part={part}
    is_traced={is_traced}
    on.click={selection.trace_phrase(part, phrase)}
  />
}

view Story() {
  trail = selection.trail else return

  <h3>"How its {trail.part.name} arrived"</h3>
  <ol class="story">
    for at, line in story.tell(trail.legs, trail.phrase) key at {
      <li class.interval={line.year is none}>
        <time>
          if line.year is some(year) { "Year {year}" }
        </time>
        <p>
          {line.text}
          for beat, (sound, origin) in line.syllables key beat {
            <SyllableMark sound={sound} mark={mark_of(origin)}/>
          }
        </p>
      </li>
    }
  </ol>
  <p class="reach">
    if trail.singers.size == 0 {
      "No adult sings this {trail.part.name} just now."
    } else {
      "This {trail.part.name} is sung in {trail.singers.size.with_noun("territory", "territories")}."
    }
  </p>
}
