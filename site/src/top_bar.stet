// The page's title, and the buttons that act on the whole study.
import icons { Icon }
import widgets/menus
import ./examples { Example }
import ./range_editor { RangeEditor }
import ./session
import ./sharing
import ./spotlight
import ./study { Study }

fn start_from(study: Study) {
  spotlight.turn_off()
  session.open(study)
}

pub view TopBar() {
  var is_editing_text = false

  <header>
    <h1>"Poker Range Painter"</h1>
    <div class="buttons">
      <button
        class="ghost"
        aria-label="New"
        data-tip="Clear the chart and the cards"
        on.click={start_from(Study {})}
      >
        <Icon name={icons.file}/><span class="wide-only">"New"</span>
      </button>
      <ExampleMenu/>
      <button
        class="ghost icon"
        aria-label="Undo"
        data-tip="Undo"
        disabled={not session.can_undo}
        on.click={session.step_back()}
      >
        <Icon name={icons.undo_2}/>
      </button>
      <button
        class="ghost icon"
        aria-label="Redo"
        data-tip="Redo"
        disabled={not session.can_redo}
        on.click={session.step_forward()}
      >
        <Icon name={icons.redo_2}/>
      </button>
      <button
        class="ghost"
        aria-label="Text"
        data-tip="Type, paste or copy the ranges"
        on.click={@is_editing_text = true}
      >
        <Icon name={icons.text_cursor_input}/><span class="wide-only">"Text"</span>
      </button>
      <button
        class="ghost"
        aria-label="Share"
        data-tip="Copy a link to this study"
        on.click={sharing.copy_link()}
      >
        <Icon name={icons.link}/><span class="wide-only">"Share"</span>
      </button>
    </div>
  </header>
  if @is_editing_text { <RangeEditor on.close={@is_editing_text = false}/> }
}

view ExampleMenu() {
  <menus.Menu class="ghost">
    view label() { "Examples" <Icon name={icons.chevron_down}/> }
    for example in Example.all {
      <menus.MenuItem on.click={start_from(example.study())}>
        <span class="example"><b>{example.title}</b><small>{example.lesson}</small></span>
      </menus.MenuItem>
    }
  </menus.Menu>
}
