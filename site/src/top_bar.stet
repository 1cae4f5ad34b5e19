// The page's title, and the buttons that act on the whole study.
import icons { Icon }
import widgets/menus
import ./examples { Example }
import ./guide { Guide }
import ./opening
import ./range_editor { RangeEditor }
import ./session
import ./sharing

pub view TopBar() {
  var is_editing_text = false
  var shows_guide = false

  <header>
    <h1><Icon name={icons.spade}/>"Poker Range Painter"</h1>
    <div class="buttons">
      <ExampleMenu/>
      <BarButton
        label="New"
        data-tip="Start over with one blank chart"
        on.click={opening.open_blank()}
      >
        <Icon name={icons.file}/>
      </BarButton>
      <BarButton label="Undo" disabled={not session.can_undo} on.click={session.undo()}>
        <Icon name={icons.undo_2}/>
      </BarButton>
      <BarButton label="Redo" disabled={not session.can_redo} on.click={session.redo()}>
        <Icon name={icons.redo_2}/>
      </BarButton>
      <BarButton
        label="Text"
        data-tip="Type or copy the ranges and the board"
        on.click={@is_editing_text = true}
      >
        <Icon name={icons.text_cursor_input}/>
      </BarButton>
      <BarButton label="Share" data-tip="Copy a link to this study" on.click={sharing.copy_link()}>
        <Icon name={icons.link}/>
      </BarButton>
      <BarButton label="Guide" on.click={@shows_guide = true}>
        <Icon name={icons.book_open}/>
      </BarButton>
    </div>
  </header>
  if @is_editing_text {
    <RangeEditor key={opening.text_draft_key} on.close={@is_editing_text = false}/>
  }
  if @shows_guide { <Guide on.close={@shows_guide = false}/> }
}

// A phone has room only for the icon.
view BarButton(label: Str, children: view(), ...button) {
  <button class="ghost" aria-label={label} ...>
    children()<span class="wide-only">{label}</span>
  </button>
}

view ExampleMenu() {
  <menus.Menu class="ghost">
    view label() { "Examples" <Icon name={icons.chevron_down}/> }
    for example in Example.all {
      <menus.MenuItem on.click={opening.open_example(example)}>
        <span class="example"><b>{example.title}</b><small>{example.lesson}</small></span>
      </menus.MenuItem>
    }
  </menus.Menu>
}
