# Poker Range Painter

This is a web page for students of Texas hold'em. You mark what you'd do with each hand that you might be dealt, and it shows whether those choices give your hand away.

In hold'em, each player has two cards of their own, and everyone shares up to five more, which are called the **board**. A **street** is one round of betting. The preflop has no board cards, the flop has three, the turn four and the river five.

A **combination** is one exact pair of cards, such as A♠ K♠, and there are 1,326 of them. The page groups them in a chart of 13 by 13 cells. The cell `AA` has the 6 ways to hold two aces, `AKs` has the 4 ace-kings of one suit, and `AKo` has the 12 of different suits. A **range** is a set of combinations, such as all those that you'd raise with.

You paint cells as raises, calls or folds, and pick a board. The page then counts the combinations that are left, and grades each one as strong, medium or weak. Your charts and cards together are a **study**.

## Running it

The page is written in Stet, and has no server. Run these from the project's top folder.

    stet run --watch      # serves the page at http://127.0.0.1:8080, and needs Node 22.15 or later
    stet prove            # proves the claims
    stet test --scripts   # runs the tests, which need Chromium and Python 3.10 or later
    slow/every_screen.sh  # tries swipes and double presses on more screens than the tests do

## An example

Open the page, press **New**, and then press **Text**. Fill in the four boxes like this, and press **Paint the chart**.

| Box | What to type | What it means |
|-|-|-|
| Raise | `KK+, AK, 99` | Raise with kings, aces, any ace-king and nines. |
| Call | `QQ-TT, QJs` | Call with queens, jacks, tens and a suited queen-jack. |
| Fold | `22` | Fold twos. |
| Board | `Kh 9h 4s` | The flop is K♥ 9♥ 4♠. |

The page gives each action a count and a verdict.

| Action | Combinations | Verdict | Strong | Medium | Weak, drawing | Weak, no draw |
|-|-|-|-|-|-|-|
| Raise | 24 | Only strong hands | 24 | 0 | 0 | 0 |
| Call | 22 | Nothing strong | 0 | 18 | 4 | 0 |
| Fold | 6 | Only weak hands | 0 | 0 | 0 | 6 |

You typed 34 raises, but 10 of them need the K♥ or the 9♥, which are on the board. The four queen-jacks are "drawing" because one more card could give them a straight.

The call is flagged with a warning. You raise with every strong hand, so an opponent who sees you call knows that you can't beat a pair of kings, and can safely attack. To mend that, choose the **Call** tool and click `99`. Raise drops to 21, Call rises to 25, and its verdict becomes "Mixed", with no warning. The lesson is to keep a few strong hands among your calls.

From here, you can go on in several ways.

- Drag across the chart to paint it. The panel under the chart shows a cell's combinations, and each can have its own paint.
- Pick cards from the deck, or deal them. Give the opponent two cards to see what's ahead of them.
- Point at any total to light its cells. Click to pin it, and **Paint as** repaints what it counts, such as every flush draw.
- **Follow** your raises, your calls or both into a new chart for the next street.
- **Share** copies a link to the study, and **Guide** explains the terms and the keys.

## What is proved, and what is only tested

A proved rule holds for every input, and a tested one has only been tried on some. Each list of rules below says which kind it has, and a proved rule names the files or functions that have its claims. The files are in site/src.

The proofs cover the counts, the names and grades of hands, the draws, the verdicts, which combinations reach each street, and typing a board. It's also proved that nothing is saved during a visit to a link or an example. They stop at these points:

- Apart from the rule on saving, they cover the functions that work things out. That the page gives those the right street, cards and clicks, and draws their answers, is only tested.
- They don't rule out a crash. Indexes, sums and the order of the streets are checked as the page runs, and it's only tested that those checks never fail.
- Names, grades, draws and kickers are proved against definitions. Whether those are what a player means is tested by examples, against every next card on sampled flops and turns, and against a plain version that tries every five of seven cards.
- Which combinations each row or band picks out is only tested, since the claims about totals share `Group.has` and `Total.has` with the code.

There are three kinds of test for the page itself.

- The `.tests` files press its buttons, read back what it shows, and compare that with counts that were worked out by hand. The example above is in app.tests.
- session_model.tests compares it with a plain model, on generated runs of links, examples, edits, Undo, Redo, reloads, Back, damaged saves and another tab's painting.
- The scripts in test/ drive the built site in Chromium. They check the rules under "Screens and pointers" and what Share says, and open a link of 26 KB that lists every combination on four streets.

## The rules

### Cards and counts

The **known** cards are the board's and the opponent's. A combination that contains one is **blocked**. The board has five **places**, and an empty one before its last card is a **gap**.

These are proved:

- With no cards known, there are exactly 1,326 combinations. Each is listed once, and a cell expands into just its own (combos.stet, holdings.stet).
- A blocked combination is never counted, and every other one is (holdings.stet).
- No card is known twice, and the cards that can be dealt are just those that aren't known (known.stet).
- A new board card takes the first empty place. No other board card moves when one is added or taken back, so that can leave a gap. Clearing the board leaves the opponent's cards (known.stet).
- Each remaining combination falls under exactly one best hand. So the best hands add up to the whole, and to each action, without the draws (holdings.stet, totals.stet).
- Raise, call and fold add up to the range, together with any combinations that reached a later street and are unpainted there (totals.stet).
- A total counts the same combinations that it lights, and that it gives to "Paint as". A cell's colors come from its own combinations (totals.stet).

These are only tested:

- A cell can be unpainted, which isn't a fold. On the first street, that leaves it out of the range.
- The tables count both the range, under Range, and all that the known cards leave, under Chart. A row's share is of the range.
- Deal fills the first street that lacks a card. Clear board and New flop keep every chart, and New leaves one blank chart.
- The next pick goes to the board after Clear board, New, an example, a link or a return to your own study. New and an example also unpin a total.

### Hands and verdicts

Here the flop, the turn and the river mean three, four and five board cards face up, whatever the street is named. So a river with one gap has draws, as a turn does.

These are proved:

- A hand's category, such as pair or flush, is the highest that its cards make by the rules of poker (poker.stet, hands.stet). Its finer name, such as top pair, set or trips, fits its cards (`deserved_name` in hands.stet).
- Hands are graded as follows (`promised_strength` in hands.stet, and holdings.stet).
  - Top pair or better is strong, second pair is medium, and the rest is weak.
  - A hand that's all on the board is weak, or medium if it's a straight or better.
  - With four to a flush or a straight on the board, lesser hands drop a step.
  - Two pair that includes the board's pair is graded by its other pair. Two pair that loses to top pair, as 95 does on 2 2 Q 9 5, is a low two pair and is medium.
  - Three of a kind or better is never weak if it's a higher category than the board's. Two cards that pair nothing, in a hand below a straight, are always weak.
- From the flop on, a hand is ahead of every hand with a lower grade, unless the board is a straight or better by itself. Cards still to come aren't counted (`grades_follow_the_showdown` in hands.stet).
- On the flop and the turn, a combination has exactly the draws that its cards give it, and at any other time it has none (`has_draw` in draws.stet, holdings.stet and totals.stet).
  - A draw has to use one of the player's own cards, and nobody draws to a straight or a flush who has that or better.
  - A double gutshot counts as open-ended.
  - Two overcards are two different ranks that are both above every board card, in a hand below a straight. So AK has them on 7 7 2.
  - Only a flush draw, an open-ended draw or a gutshot counts as "drawing".
- Once there's a flop and the opponent has both cards, each combination is ahead, tied or behind by the rules of poker, kickers included. Until then it isn't compared (`settles_ties` in poker.stet, and holdings.stet).
- An action is said to hold only weak hands exactly when it holds some, and all of them are graded weak (verdict.stet).
- A raise or a call is flagged exactly when it holds hands and none is strong. A fold never is (verdict.stet).
- An action's four bands, which are the last four columns in the example, add up to its total, and no combination is in two (verdict.stet).

It's only tested, on a sample of boards, that a hand that nothing beats is never called weak, and that grades follow the showdown where the board is a straight or better.

### Streets

A combination **arrives** on a street if it took a followed action on every earlier one. The others are **out**.

These are proved:

- The last street can be followed exactly when the board has 0, 3 or 4 cards, with no gap, and more than the street before. Following leaves that street as it was, and starts a blank one (study.stet).
- A later street's range is exactly the combinations that arrive and aren't blocked there, painted or not. So one that was folded or unpainted earlier is in no later action or range. The row of streets gives that range's size (street.stet, totals.stet).
- The last street knows the whole board, and an earlier one knows just the cards in its own places. Each knows the opponent's (study.stet).
- Painting changes just the chosen combinations that arrive on that street. Neither that nor changing a later board card alters an earlier street's figures (chart.stet, study.stet).
- Changing what's followed changes nothing else. Dropping the last street keeps the other charts and the cards, and the only street can't be dropped (study.stet).

These are only tested:

- A study starts as one chart, on any board. Only Follow starts a street, which it opens without dealing a card.
- The row of streets opens any of them. On an earlier one, later cards are dimmed, and the Follow buttons change what it follows.
- The last street is named for the furthest board card that's face up, and always comes after the street before it. So if you deal the turn without following the flop, that chart becomes the turn's.
- Combinations that are out are striped, and have their old paint back if they arrive again. A blocked one still arrives, so it has its paint if the card changes.
- A cell's number counts the combinations that arrive, unless a Chart total is lit.
- Whenever another street or study opens, a stroke that's still held stops, and an open Text dialog starts over.

### Text

These are proved:

- Text repaints just the combinations that you changed in it and that arrive, so what another tab painted meanwhile stays (`Study.copy_changes` in study.stet).
- A typed board fills the open street's places in order, and empties the rest of them. It changes no other card and no paint, and a board that's refused changes nothing (`Study.type_board` in study.stet).
- A board fits unless it has too many places, or a card is there twice, is the opponent's or is on a later street (`Known.replace_board` in known.stet).
- Whatever the Board box shows reads back as the same cards in the same places (board_text.stet).
- If you haven't changed the box's cards, the board is left alone, even if another tab has changed it. A box that you haven't touched is never refused (board_text.stet, study.stet).

These are only tested:

- A range is written like `TT+, AQs+, 9h8h`. Any range that the page writes, as text or in a link, reads back as the same combinations.
- A `+` raises a pair to aces, and a kicker to just below its high card, so `86s+` is 86s and 87s. If the two ranks are adjacent it raises both, keeping the `s` or `o`, so `76s+` is 76s, 87s and so on up to AKs. The page writes those out one by one, so that other tools read them the same way.
- Text shows only the combinations that arrive, and warns how many typed ones it will leave out.
- The Board box shows the cards that the open street knows, as in `Kh xx 4s Ah`, where `xx` is an empty place. An `xx` counts as a place even at the end.
- A card is a rank and then a suit, in either case, and `10` means `T`. Spaces, commas and square brackets between cards are optional, so you can paste `[Kh 9h 4s] [Ah]` from a hand history. Writing the same cards another way isn't a change.
- The last street takes up to five places, an earlier turn four and an earlier flop three, so you can try another flop under the same turn. An earlier preflop has no box. So if another tab follows your preflop, the box goes, and what was typed in it isn't applied.
- The box accepts any board of real cards that fits the study as it is now. Otherwise a line under it says why, and nothing can be applied.
- "Paint the chart", or Enter in the Board box, applies the board and the ranges together, and stays on the open street. Escape is Cancel.
- In a short window the dialog's fields scroll, and its buttons stay in view.

### Undo

These are only tested:

- Undo keeps 200 steps, until the page is reloaded or closed.
- New, following, changing what's followed and dropping a street are one step each. So is "Paint the chart", unless it changed nothing. Opening a street isn't a step.
- Undo and Redo show the street that they change, or the latest if they change several. For a step that changed only cards, they stay on the open street if it knows them, and otherwise show the first that does.
- When another tab changes your study, this tab can no longer undo in it.

### Saving, links and visits

The browser keeps one study of your own, which its tabs share. A link or an example opens as a **visit**, which is apart from that study.

It's proved that a tab never writes your saved study while it's on a visit (`save` in session.stet, and the claim in app.stet). These are only tested:

- Saves, links and visits carry every street, its remembered paint and any gap, and open on the last street. Those from before there were streets open as one chart.
- When another tab changes your study, this one stays on its open street, if that's still there.
- A visit has a notice that it isn't your saved study. Every change stays with it, including New, another example, Undo and Redo. The address follows, so a reload or Share gives the visit as it stands.
- A visit starts with nothing to undo, and your own study's Undo is there again when it ends.
- **Keep as mine** saves the visit in place of your study, ends the visit and stays on the open street. One Undo makes your former study the saved one again.
- **Back to mine** drops the visit, and shows your study as last saved, with whatever another tab painted meanwhile. So does one press of the browser's Back, even from a link that was opened in a new tab or during another visit. Forward then returns to the visit.
- Share says "Copied" only if the browser copied the link.
- If you have a save that can't be read, the first example stands in. A notice says so whenever it does, including after a visit, a reload or an Undo back to it. Your first change makes it your own study, and the damaged text is then kept in the browser's storage, under `poker-range-study.unread`.

### Screens and pointers

These are only tested:

- From 320 pixels wide, the five tools, their counts and the top buttons are whole, and the page doesn't scroll sideways. On a narrow phone each count is under its tool's name.
- A finger that's dragged on the chart paints. So a touch screen of 320 pixels or more each way always has 44 pixels to swipe in, beside the chart or else above or below it. The chart shrinks to leave them, but never below 304 pixels. A screen that's under 424 both ways has a strip to swipe along its foot.
- A touch screen that's under 520 pixels high has a phone's single column, however wide it is.
- Scrolling never paints. A finger that lands on the chart while the page is gliding only stops it, and a stroke ends if the chart is scrolled under it.
- A double-click or a double tap on a button that goes away does what one press does. The chart ignores a press within half a second of that one, and within 10 pixels of it, or 32 for a finger.
- A context menu is held back only in the middle of a stroke.
- In a high-contrast theme, the chart, the suits, the cards, the bars, the dots and the tools keep their usual colors, and the rest follows the theme. A cell that isn't lit keeps readable text, and a flagged action has a thick border.

## Limits

- Grades are rules of thumb, and ignore kickers. So the board's own straight or better is medium even when nothing beats it, as with an ace on 7 7 7 7.
- "Paint as" leaves blocked combinations in their old paint, though a stroke and "Fold the rest" reach them.
- From a link, the browser's Back shows your own study only after a click in the page.
- A pinch that starts on the chart paints with its first finger.
- The page has no way to show a damaged save's text.
- Stet's pages are experimental, and this one has only been tried in Chromium. Touch and high-contrast themes were emulated there, and no real phone has been tried.

## For the next programmer

app.stet lays out the page. session.stet holds the open study, edits.stet has the ways to change it, and opening.stet says what's reset when another one opens. Undo is in steps.stet, storage is in saving.stet, and visits.stet follows the address. The text that's saved is defined in saved_form.stet, and a link's is in links.stet.

The page uses Stet's starter look, icons, dialog, menus, toasts, tooltips, shortcuts and extra/undo. Its tables are extra/data_table, its row of streets is widgets/tabs, and its notices are the look's alerts. It leaves Stet's parts out in three places.

- The chart and the deck are plain buttons. data_table's grid is for selecting and editing records, which neither has, and the chart is painted by freehand strokes.
- Best hands and draws aren't in tabs, so that they can be read together.
- A damaged save isn't announced by a toast, since the message has to last exactly as long as the example does.
