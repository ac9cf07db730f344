// The years that can be looked back on, and then Today.
import icons { Icon }
import ../state/life
import ../state/questions
import ../state/travel

pub view Timeline() {
  live first_year = life.history.first_year()
  live worked_in = Set.of(life.history.today.diary.entries.map(entry => entry.year)).keys()

  fn step_by(years: Int) {
    travel.go_to(travel.stop + years)
    if travel.stop == @first_year or not life.is_past { travel.focus_timeline() }
  }

  <section class="timeline" class.past={life.is_past} aria-label="Timeline">
    <div class="years">
      <input
        type="range"
        id="years"
        aria-label="Year shown"
        aria-valuetext={if life.is_past { "Year {travel.stop}" } else { "Today" }}
        min={@first_year}
        max={travel.today_stop}
        value={travel.stop}
        on.input={travel.go_to(value)}
      />
      <div class="marks">
        for year in @worked_in.filter(it => it >= @first_year) {
          share = F64(year - @first_year) / F64(travel.today_stop - @first_year)
          <span role="img" aria-label="Your work in year {year}" style.left="{share * 100}%"></span>
        }
      </div>
      <p aria-hidden="true"><span>"Year {@first_year}"</span><span>"Today"</span></p>
    </div>
    <button
      class="icon small"
      aria-label="A year earlier"
      data-tip="A year earlier"
      disabled={travel.stop == @first_year}
      on.click={step_by(-1)}
    >
      <Icon name={icons.chevron_left}/>
    </button>
    <button
      class="icon small later"
      aria-label="A year later"
      data-tip="A year later"
      disabled={not life.is_past}
      on.click={step_by(1)}
    >
      <Icon name={icons.chevron_right}/>
    </button>
    <button class="small" disabled={not life.is_past} on.click={questions.ask_to_go_on()}>
      "Go on from here"
    </button>
    <button
      class="primary small"
      disabled={not life.is_past}
      on.click={
        travel.back_to_today()
        travel.focus_timeline()
      }
    >
      "Back to today"
    </button>
  </section>
}
