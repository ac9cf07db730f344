// The tools, Undo, and the buttons that set the pace.
import icons { Drawing, Icon }
import ../rules/calendar { year_of }
import ../state/life { Pace }
import ../state/selection
import ../state/tools { Tool }
import ../state/undoing

const tracing_hint =
  "The red thread is its path. Touch the sea, or press Escape, to see the whole map again."

const lesson_hint =
  "Gold sings it whole, and stripes in part. Touch the map, or press Escape, to stop."

table tool_icon(tool: Tool) -> Drawing {
  :listen => icons.ear
  :hedge  => icons.shrub
  :road   => icons.car
  :gap    => icons.scissors
  :teach  => icons.graduation_cap
}

table pace_icon(pace: Pace) -> Drawing {
  :paused => icons.pause
  :gentle => icons.play
  :brisk  => icons.fast_forward
  :flying => icons.rabbit
}

pub view Toolbar() {
  live year = year_of(life.world().today)
  live hint = if selection.trail is not none {
    tracing_hint
  } else if selection.lesson is not none {
    lesson_hint
  } else {
    tools.tool.hint
  }

  <div class="toolbar">
    <div class="segmented tools" role="group" aria-label="Tools">
      for tool in Tool.all {
        <button
          id="tool-{tool.name}"
          data-tip={tool.label}
          data-tip-keys={tool.key.upper_ascii()}
          aria-pressed={tool == tools.tool}
          disabled={not tools.is_available(tool)}
          on.click={tools.choose(tool)}
        >
          <Icon name={tool_icon(tool)}/>
          {tool.label}
        </button>
      }
    </div>
    // The button disables itself, so it hands the focus to the tool in hand.
    <button
      class="undo"
      aria-label="Undo"
      data-tip={undoing.tip}
      data-tip-keys="Ctrl/⌘ Z"
      disabled={life.undoable is none}
      on.click={
        undoing.undo()
        Window.focus("tool-{tools.tool.name}")
      }
    >
      <Icon name={icons.undo_2}/>
      <span>"Undo"</span>
    </button>
    <p class="hint">{@hint}</p>
    <span class="year">"Year {@year}"</span>
    <div class="segmented" role="group" aria-label="Pace">
      for pace in Pace.all {
        <button
          class="icon"
          aria-label={pace.label}
          data-tip={pace.label}
          aria-pressed={pace == life.pace}
          on.click={life.set_pace(pace)}
        >
          <Icon name={pace_icon(pace)}/>
        </button>
      }
    </div>
  </div>
}
