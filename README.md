# Poker Range Painter

A web page for studying Texas hold'em ranges. Paint raise, call or fold onto the chart of starting hands, pick the shared cards, and see what each action really holds. It has no server. It's written in Stet, whose pages are experimental, and it has only been tried in Chromium.

    stet run --watch      # serves the page, and needs Node 22.15 or later
    stet test --scripts   # some of the tests need Chromium, and the scripts need Python 3.10 or later
    stet prove
    slow/every_screen.sh  # swipes and double presses, on more screens than the tests try

## Using it

- **Paint** by dragging across the chart. The panel under it expands a cell into its suits, and each of those can have its own paint.
- **Pick the board** from the deck, or deal it. Give the opponent two cards to see what's ahead of them.
- **Follow** the raises, the calls or both into a chart for the next street.
- **Read the verdicts.** Each action says whether it holds only weak hands. A raise or a call with nothing strong is flagged.
- **Point at a total** to light its cells. Click to pin it, and you can repaint all of it at once, as when you want to raise every flush draw.
- **Text** reads and writes ranges such as `TT+, AQs+, 9h8h`, and a board such as `[Kh 9h 4s] [Ah]`. **Share** copies a link. **Guide** has the terms and the keys.

## Streets

- A study starts as one chart, on any board. Dealing never starts a street.
- From the last street, **Follow** the raises, the calls or both. That keeps its chart as your preflop, flop or turn plan, and opens the next street without dealing. It needs a board of 0, 3 or 4 cards, with no gap, and more cards than the street before has.
- A combination **arrives** if it took a followed action on every earlier street, and starts unpainted. The others are **out**, and are drawn striped. One that drops out and arrives again has its old paint back.
- On a later street, Range and its shares count all that arrive, painted or not, and Chart still counts everything that the known cards leave. A cell's number counts those that arrive, unless a Chart total is lit.
- Painting of every kind changes only the open street, and only combinations that arrive. Text shows only those, and warns how many typed ones it will leave out. A combination that a card blocks still arrives, so it has its paint if the card changes.
- The row of streets opens any of them. On an earlier one, the Follow buttons change what it follows. **Drop** removes the last street, unless it's the only one, and leaves the cards.
- The last street knows the whole board. An earlier one knows only its own board cards, and later ones are dimmed. The opponent's cards are known on every street.
- The last street is named for the furthest board card that's face up, and always comes after the street before it. So if you deal the turn without following the flop, that chart becomes the turn's.
- Board cards keep their places. Taking one back leaves a gap, and meanwhile a street counts those of its cards that are face up. A pick fills the first gap, and Deal fills the first street that lacks a card.
- Clear board and New flop keep every chart. New leaves one blank chart.
- Following, changing what's followed and dropping are each one Undo step, and opening a street isn't one. Undo and Redo show the street that they change. If they change several, that's the latest. For a card, they stay on the open street if it knows that card, and otherwise show the first that does.
- Saving, links and visits carry every street, its remembered paint and any gap, and open on the last street. Old links and saved studies open as one chart. Keep as mine stays on the open street, and so does a tab that another one changes, if that street is still there.
- Whenever another street or study opens, a stroke that's still held stops, and an open Text dialog starts over.

## Typing the board

- Text's **Board** box shows the board cards that the open street knows, as `Kh 9h 4s Ah`, with `xx` for a gap before the last of them. Whatever it shows reads back as the same cards in the same places.
- A card is a rank and then a suit, in either case, and `10` means `T`. Spaces, commas and square brackets between cards are optional, so you can paste `[Kh 9h 4s] [Ah]` from a hand history.
- What you type replaces the open street's board cards, from the first place on. `xx`, or stopping short, leaves those places empty. It changes no other card and no paint, the open street stays open, and it never starts a street.
- The last street takes up to five places. An earlier flop takes three and an earlier turn four, so you can try another flop under the same turn. An `xx` counts as a place, even at the end. An earlier preflop has no box.
- "Paint the chart", or Enter in the box, applies the board and the ranges together. That's one Undo step, or none if it changed nothing. If it changed paint too, Undo and Redo show the street that was painted.
- If the box can't be used, a line under it says why, and nothing can be applied. That's when something in it isn't a card, it has too many places, or a card is there twice, is the opponent's or is on a later street. A card is never taken from the opponent or a later street to make room.
- If you haven't changed the box's cards, the board is left alone, even if another tab changed it meanwhile. Writing the same cards another way isn't a change. If you have changed them, the box replaces all of that street's places, and has to fit the study as it is now. If another tab follows your preflop, the box goes, and what was typed in it isn't applied.
- In a short window the dialog's fields scroll, and its buttons stay in view.

## Your own study, and visits

- The browser keeps one study of your own, which its tabs share. New clears it, and Undo restores it.
- If your save can't be read, the first example stands in, and a notice says so whenever it does, including after a visit, a reload or an Undo back to it. Your first change makes it your own study. The damaged text is then kept in the browser's storage, under `poker-range-study.unread`. With no save at all, there's no notice.
- A link or an example opens as a visit, with a notice that it isn't your saved study. Every change during a visit stays with it, including New, another example, Undo and Redo. The address follows, so a reload or Share gives the visit as it stands.
- **Keep as mine** saves the visit in place of your study, and ends the visit. One Undo makes your former study the saved one again.
- **Back to mine** drops the visit, and shows your study as last saved, with whatever another tab painted meanwhile.
- One press of the browser's Back also shows your study, even from a link that was opened in a new tab or during another visit. Forward then returns to the visit.
- On going from your study to a visit or back, a stroke that's still held stops, and an open Text dialog starts over.
- A visit starts with nothing to undo, and your own study's Undo is there again when it ends. Undo keeps 200 steps, until the page is reloaded or closed. When another tab changes your study, this tab can no longer undo in it.

## Screens and pointers

- From 320 pixels wide, the five tools, their counts and the top buttons are whole, and the page doesn't scroll sideways. On a narrow phone each count is under its tool's name.
- A finger that's dragged on the chart paints. So a touch screen of 320 pixels or more each way always has 44 pixels off the chart to swipe in, beside it or else above or below it. The chart shrinks to leave them, but never below 304 pixels. A screen that's under 424 both ways has a strip to swipe along its foot.
- A touch screen that's under 520 pixels high has a phone's single column, however wide it is.
- Scrolling never paints. A finger that lands on the chart while the page is gliding only stops it, and a stroke ends if the chart is scrolled under it.
- A double-click or a double tap on a button that goes away does what one press does. The chart ignores a press within half a second of that one, and within 10 pixels of it, or 32 for a finger. Other quick presses on the chart all paint.
- In a high-contrast theme, the chart, the suits, the cards, the bars, the dots and the tools' colors stay as they are in the usual one, and the rest follows the theme. A cell that isn't lit keeps readable text, and a flagged action has a thick border.

## What the brief left open

- A cell can be unpainted, which isn't a fold. On the first street, that leaves it out of the range. The tables count both the range and the whole chart.
- The known cards are the board's and the opponent's. After New, an example, a link or Clear board, the next pick goes to the board.
- Top pair or better is strong, second pair is medium, and the rest is weak. A hand that's all on the board is weak, or medium if it's a straight or better. With four to a flush or a straight on the board, lesser hands drop a step. Two pair that includes the board's pair is graded by its other pair. Two pair that loses to top pair, as 95 does on 2 2 Q 9 5, is a low two pair and is medium. These are rules of thumb, and ignore kickers. So the board's own straight or better is medium even when nothing beats it, as with an ace on 7 7 7 7.
- Draws are counted on the flop and the turn, and have to use one of the player's own cards. A double gutshot counts as open-ended. Nobody draws to a straight or a flush who has that or better. Two overcards are two different ranks that are both above every board card, in a hand below a straight, so AK has them on 7 7 2.
- A `+` raises a pair to aces, and a kicker to just below its high card, so `86s+` is 86s and 87s. When the two ranks are adjacent it raises both, up to AK, keeping the `s` or `o`. So `76s+` is 76s, 87s and so on up to AKs. The page writes those out one by one, so that other tools read them the same way.
- Text repaints only the hands that you changed in it, so what another tab painted meanwhile stays. Escape there is Cancel.

## Limits

- "Paint as" leaves blocked combinations in their old paint, though a stroke and "Fold the rest" reach them.
- From a link, the browser's Back shows your own study only after a click in the page.
- A pinch that starts on the chart paints with its first finger.
- The page has no way to show a damaged save's text.

## The rules that it keeps

These are proved. The files are in site/src.

| Cards and counts | Where |
|-|-|
| With no cards known, there are exactly 1,326 combinations. Each is listed once, and a cell expands into just its own. | combos, holdings |
| A combination that contains a known card is never counted, and every other one is. | holdings |
| No card is known twice. The cards that can be dealt are just those that aren't known. | known |
| A new board card takes the first empty place. Adding a card or taking one back moves no other board card, and clearing the board leaves the opponent's cards. | known |
| On every street, each remaining combination falls under exactly one best hand. So the best hands add up to the whole, and to each action, without the draws. | holdings, totals |
| Raise, call and fold add up to the range, together with any combinations that arrived and are unpainted. | totals |
| A total counts the same combinations that it lights, and that it gives to "Paint as". A cell's colors come from its own combinations. | totals |

| Hands and verdicts | Where |
|-|-|
| A hand's category, such as pair or flush, is the highest that its cards make by the rules of poker. | poker, hands |
| Its finer name, such as top pair, set or trips, fits its cards. | `deserved_name` in hands |
| It's graded strong, medium or weak as described above. Three of a kind or better is never weak if it's a higher category than the board's. Two cards that pair nothing, in a hand below a straight, are always weak. | `promised_strength` in hands, holdings |
| From the flop on, a hand is ahead of every hand with a lower grade, unless the board is a straight or better by itself. Cards still to come aren't counted. | `grades_follow_the_showdown` in hands |
| On the flop and the turn, a combination has exactly the draws that its cards give it. At any other time it has none. Only a flush draw, an open-ended draw or a gutshot counts as "drawing". | `has_draw` in draws, holdings, totals |
| Once there's a flop and the opponent has both cards, each combination is ahead, tied or behind by the rules of poker, kickers included. Until then it isn't compared. | `settles_ties` in poker, holdings |
| An action is said to hold only weak hands exactly when it holds some, and all of them are graded weak. | verdict |
| A raise or a call is flagged exactly when it holds hands and none is strong. A fold never is. | verdict |
| An action's four bands (strong, medium, and weak with or without a draw) add up to its total, and no combination is in two. | verdict |

| Streets | Where |
|-|-|
| A later street's range is exactly the combinations that took a followed action on every earlier street, less those that contain a card it knows. The row of streets gives that range's size. | street, totals |
| A combination that was folded or unpainted on an earlier street is in no later action or range. | totals |
| The last street knows the whole board, and an earlier one just its own cards. Each knows the opponent's. | study |
| Painting a later street, or changing a later board card, leaves an earlier street's figures alone. | study |
| The last street can be followed exactly when the board has 0, 3 or 4 cards, with no gap, and more than the street before. Following leaves that street as it was, and starts a blank one. | study |
| Changing what's followed changes nothing else. Dropping a street keeps the other charts and the cards, and the only street can't be dropped. | study |
| Painting changes just the chosen combinations that arrive on that street. Text's ranges repaint just those that you changed and that arrive. | chart, study |

| Typing the board, and saving | Where |
|-|-|
| Typing a board changes only the open street's board cards, and no paint. The cards fill its places in order, and its other places are emptied. A board that's refused changes nothing. | `type_board` in study |
| A board fits unless it has too many places, or a card is there twice, is the opponent's or is on a later street. That Text accepts every board that fits is only tested. | `replace_board` in known |
| Whatever the Board box shows reads back as the same cards in the same places. | board_text |
| If you haven't changed the box's cards, the board is left alone. A box that you haven't touched is never refused. | board_text, study |
| A tab never writes your saved study while it's on a visit. When a visit begins and ends, and what's saved afterward, are only tested. | `save` in session, app |

Where the proofs stop:

- Apart from the rule on saving, they cover the functions that work things out. That the page gives those the right street, cards and clicks, and draws their answers, is only tested.
- For hands, draws and the opponent, the flop, the turn and the river mean three, four and five board cards face up, whatever the street is named. So a river with one gap has draws, as a turn does.
- They don't rule out a crash. Indexes and sums are checked as the page runs, and it's only tested that those checks never fail.
- Names, grades, draws and kickers are proved against the definitions named in the tables. Whether those are what a player means is tested: by examples, against every next card on sampled flops and turns, and against a plain version that tries every five of seven cards.

These are only tested:

- On a sample of boards, a hand that nothing beats is never called weak, and grades follow the showdown where the board is a straight or better.
- Which combinations each row or band picks out (`Group.has` and `Total.has`). The claims about totals share those small helpers with the code.
- Which street is open, what each is named, which one Undo shows, and that a held stroke or a Text draft stops when another opens. That the streets are in order is checked at run time.
- That the Board box reads other spellings, such as `10`, either case, commas and brackets, and refuses what isn't a card. The reasons that it gives, that it's given the open street's cards, and that one press of "Paint the chart" is one Undo step or none.
- Range text, saving, links, undo and dealing. Any range that the page writes, as text or in a link, reads back as the same combinations.
- Visits. Generated runs of links, examples, changes, typed boards, following, dropping, Undo, Redo, reloads, damaged saves, Back in and out of a visit, the notice's buttons and another tab's painting are compared with a plain model. That includes when the page says that a save couldn't be read.
- What the page draws, and its handlers. Page tests read back the tables, verdicts, warnings, lit cells and bars, and compare them with counts that were worked out by hand.
- Share says "Copied" only if the browser copied the link, and a context menu is held back only in mid-stroke. A page test can't reach those, so test/links.py and test/context_menu.py drive the built site. The first also opens a link of 26 KB, with every combination listed singly on four streets, and pastes a board there.
- All of "Screens and pointers", by the other scripts in test/. They swipe, press buttons twice, measure the page at many widths, and read its pixels with forced colors. Touch and forced colors are Chromium's emulation, and no real phone has been tried.

## Stet's parts

The tables are extra/data_table, the row of streets is widgets/tabs, and the page uses the starter's look (whose alert is the notice of a visit or a damaged save), icons, dialog, menus, toasts, tooltips, shortcuts and extra/undo. The chart and the deck don't use data_table's grid, which is for selecting and editing records as in a spreadsheet. They're plain buttons, since the chart is painted by freehand strokes and neither has rows of records. Best hands and draws aren't in tabs, so that they can be read together. A damaged save isn't announced by a toast, since the message has to last exactly as long as the example does.
