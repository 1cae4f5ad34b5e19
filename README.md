# Poker Range Painter

A web page for studying Texas hold'em ranges. Paint raise, call or fold onto the chart of starting hands, pick the shared cards, and see what each action really holds. It has no server. It's written in Stet, whose pages are experimental, and it has only been tried in Chromium.

    stet run --watch    # serves the page, and needs Node 22.15 or later
    stet test           # some of the tests need Chromium
    stet prove

## Using it

- **Paint** by dragging across the chart. The panel under it expands a cell into its suits, and each of those can have its own paint.
- **Pick the board** from the deck, or deal it. Give the opponent two cards to see what's ahead of them.
- **Read the verdicts.** Each action says whether it holds only weak hands. A raise or a call with nothing strong is flagged.
- **Point at a total** to light its cells. Click to pin it, and you can repaint all of it at once, as when you want to raise every flush draw.
- **Text** reads and writes ranges such as `TT+, AQs+, 9h8h`, and **Share** copies a link. **Guide** has the terms and the keys.

## What the brief left open

- A cell can be unpainted, which leaves it out of the range. The tables count both the range and the whole chart.
- The known cards are the board's and the opponent's.
- Top pair or better is strong, second pair is medium, and the rest is weak. A hand that's all on the board is weak, or medium if it's a straight or better. With four to a flush or a straight on the board, lesser hands drop a step. These are rules of thumb, and ignore kickers.
- Draws are counted on the flop and the turn, and have to use one of the player's own cards. A double gutshot counts as open-ended.
- The browser keeps one study, which its tabs share. A study from a link replaces it only once you change something, and Undo brings it back until the page is reloaded.

## The rules that it keeps

These are proved, for calls that return. The files are in site/src.

| Rule | Where |
|-|-|
| With no cards known, there are exactly 1,326 combinations. Every two cards are listed once, and a cell expands into just the combinations that belong to it. | combos, holdings |
| A combination that contains a known card is never counted, and every other one is. No card is known twice. | holdings, known |
| Each remaining combination falls under exactly one best hand, so the best hands add up to the whole, for each action too. Draws have no part in that sum. | holdings, totals |
| That hand's category, such as pair or flush, is the highest that its cards make by the rules of poker. | poker, hands |
| A total and its lit cells count the same combinations, so the cells add up to it. Raise, call and fold add up to the range. | totals |
| An action is said to hold only weak hands exactly when it holds some, and all of them are graded weak. | verdict |
| Painting changes the combinations that it's given, and no others. | chart |

These are only tested:

- The finer names within a category, such as top pair or set, and the grading of strong, medium and weak. On a sample of boards, a hand that nothing beats is never called weak.
- Draws, by examples and against every turn card on sampled flops.
- Kickers and who's ahead, against a plain version that tries every five of seven cards.
- Which combinations each row picks out, and the joining of two cards to the board. The claims share those small helpers with the code.
- Range text, saving, links and undo.
- All that the page draws, and its handlers. Page tests read back the tables, verdicts, lit cells and bars, and compare them with counts that were worked out by hand.

## Stet's parts

The tables are extra/data_table, and the page uses the starter's look, icons, dialog, menus, toasts, tooltips, shortcuts and extra/undo. The chart and the deck don't use data_table's grid, which is for selecting and editing records as in a spreadsheet. They're plain buttons, since the chart is painted by freehand strokes and neither has rows of records. There are no tabs, so that best hands and draws can be read together.
