// A dialog that explains the page's terms, and lists its keys.
import widgets/dialog
import widgets/shortcuts
import ./commands

pub view Guide(on.close) {
  <dialog.Dialog class="guide" aria-label="How to read the page" on.close={on.close()}>
    <header>
      <h2>"How to read the page"</h2>
      <button on.click={on.close()}>"Close"</button>
    </header>
    <div class="parts">
      <div><Terms/></div>
      <div>
        <h3>"Keys"</h3><shortcuts.Sheet commands={commands.all}/>
        <p>"In the chart and the deck, the arrows move, and Enter paints or picks."</p>
        <p>"In the row of streets, Left and Right open another."</p>
      </div>
    </div>
  </dialog.Dialog>
}

view Terms() {
  <h3>"Combinations"</h3>
  <p>
    "A pair can be dealt in 6 ways, a suited hand (s) in 4 and an offsuit one (o) in 12, for 1,326 "
    "in all. The small number in a cell is how many the known cards leave."
  </p>
  <h3>"Streets"</h3>
  <p>
    "Follow the raises, the calls or both to keep this chart as your preflop, flop or turn plan, "
    "and start a new one for the next street. That needs a board of 0, 3 or 4 cards, with no gap, "
    "and more than the street before has. Dealing never starts a street."
  </p>
  <p>
    "A combination "
    <b>"arrives"</b>
    " if it took a followed action on every earlier street. Range "
    "and the cells count all that arrive, which are gray until they're painted. The others are "
    <b>"out"</b> ". They're striped and can't be painted, but get their old paint back if they "
    "arrive again."
  </p>
  <p>
    "Open any street from the row to look back, or to change what it follows. An earlier street "
    "doesn't know the later cards, which are dimmed. Dropping the last street leaves the cards."
  </p>
  <h3>"Strength"</h3>
  <ul>
    <li><span class="dot band-strong"></span><b>" Strong"</b>" is top pair or better."</li>
    <li>
      <span class="dot band-medium"></span><b>" Medium"</b>" is second pair, which has just one of "
      "the board's ranks above it. So is a straight or better that's all on the board."
    </li>
    <li>
      <span class="dot band-weak"></span><b>" Weak"</b>" is anything less. It's " <b>"drawing"</b>
      " if one more card could give it a straight or a flush."
    </li>
  </ul>
  <p>
    "A pair on the board belongs to everyone, so it adds nothing. It does let top pair beat a low "
    "two pair, which is medium. With four to a flush or a straight on the board, lesser hands drop "
    "a step. These are rules of thumb, and ignore kickers."
  </p>
  <h3>"Warnings"</h3>
  <p>"A raise or a call with no strong hand is flagged, since an opponent can safely attack it."</p>
  <h3>"Opponent"</h3>
  <p>"Give the opponent two cards to see which combinations are ahead of them. They block too."</p>
  <h3>"Draws"</h3>
  <p>
    "A draw has to use one of your own cards. A gutshot has one rank that makes its straight, and an "
    "open-ended draw has two or more. A backdoor draw needs both the turn and the river. Two "
    "overcards are two different ranks above every board card, in a hand below a straight."
  </p>
}
