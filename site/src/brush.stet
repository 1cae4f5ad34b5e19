// The tool that's in hand, and the row of buttons that picks it.
import icons { Icon }
import ./chart { Paint }
import ./session
import ./totals { Scope, tally }

pub table Tool | label: Str | paint: Paint? | scope: Scope? {
  raise        | "Raise"    | :raise        | :raise
  call         | "Call"     | :call         | :call
  fold         | "Fold"     | :fold         | :fold
  erase        | "Erase"    | :blank        | none
  inspect      | "Inspect"  | none          | none
}

pub var tool = Tool.raise

pub fn pick(chosen: Tool) { @tool = chosen }

pub view Tools() {
  live painted = tally(:everything, session.holdings, session.street)

  <div class="tools" role="group" aria-label="Tools">
    for choice in Tool.all {
      <button
        class="plain paint-{choice.name}"
        aria-label="{choice.label} tool"
        aria-pressed={@tool == choice}
        on.click={pick(choice)}
      >
        match choice {
          :erase => <Icon name={icons.eraser}/>
          :inspect => <Icon name={icons.search}/>
          else => <span class="swatch"></span>
        }
        <span class="label">{choice.label}</span>
        if choice.scope is some(scope) { <small>{@painted.count(scope).with_commas()}</small> }
      </button>
    }
  </div>
}
