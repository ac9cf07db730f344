// The notebook's list of what the viewer has done.
import ../history/diary { Groundwork }
import ../history/lines { Line, Standing }
import ../rules/credit { Lesson }
import ../rules/phrase { spell }
import ../rules/ring { name_of }
import ../state/life
import ../state/selection
import ../state/tools
import ./notation { PhraseMark }

table summary(kind: Groundwork) -> Str {
  :hedges   => "You planted hedges."
  :roads    => "You laid roads."
  :gaps     => "You cut gaps."
  :clearing => "You cleared the land."
}

pub view Diary() {
  live listed = lines.all(life.history)

  <section class="diary">
    <h3>"Your diary"</h3>
    if @listed.is_empty() {
      <p class="aside">"Your hedges, roads, gaps and lessons will go here."</p>
    } else {
      <ol aria-label="Your diary" tabindex="0">
        for line in @listed { <Row line={line}/> }
      </ol>
    }
  </section>
}

view Row(line: Line) {
  <li class.later={line.standing == :later}>
    match line.entry.work {
      :land(kind) => <div class="line">
        <time>"Year {line.entry.year}"</time>
        <span class="work">{summary(kind)}</span>
      </div>
      :lesson(lesson) => <button
        class="plain line"
        aria-pressed={selection.lesson == lesson}
        on.click={light(lesson)}
      >
        <time>"Year {line.entry.year}"</time>
        <LessonSummary lesson={lesson} standing={line.standing}/>
      </button>
    }
  </li>
}

fn light(lesson: Lesson) {
  tools.choose(:listen)
  selection.choose_lesson(lesson)
}

view LessonSummary(lesson: Lesson, standing: Standing) {
  pupil = name_of(lesson.pupil())

  <span class="work">
    "“{spell(lesson.syllables)}”, {lesson.part.name}, to {pupil} "
    <small>"ring {lesson.pupil()}"</small>
  </span>
  <PhraseMark syllables={lesson.syllables}/>
  match standing {
    :sung(whole, in_part) => <span class="standing">
      <span class="swatch whole"></span>"{whole} whole, "
      <span class="swatch in-part"></span>"{in_part} in part"
    </span>
    :pupil_is_young => <span class="standing">"{pupil} is still young."</span>
    :last_sung(year) => <span class="standing">"Last sung in year {year}."</span>
    :later | :done => {}
  }
}
