# Reviews

Since these were written, the second review's three bugs and the first review's bug 1 have been fixed. The tools now fit a narrow phone, and a save that can't be read is announced. The owner chose to leave the other points as they are.

## 2027-01-08, second review, at 229d96a

I looked where the review below didn't, and found three bugs in using the chart. I found no wrong count. The code hasn't changed since that review, so its two bugs are still open.

### Bugs, worst first

**1. On a small phone held sideways, the chart traps you, and each try at scrolling paints over your study.**

- Input: on a touch screen of 640 x 360, open `/#study=QQ+,AK/99,87s/22//Kh9h4s` and press "Keep as mine". With Raise in hand, as it is at first, flick up from just above the chart. The chart now fills the screen. Swipe to go on to the board, or back to the tools.
- Right answer: there's some way to scroll, or to reach Inspect and Undo, without changing the study.
- What it did: nothing scrolled, either way, even from the margins. A swipe on the chart paints and is saved. At 667 x 375, one up the middle took Raise from 27 to 60. The tools and Undo are off the screen. A reload comes back to the same place, and loses the Undo.
- It's the same at 568 x 320. At 667 x 375, only a swipe at the very edge of the screen scrolls. At 740 x 360 and 844 x 390, the margins do. With Inspect chosen beforehand, the chart scrolls.

**2. In a high-contrast theme, the chart shows no paint.**

- Input: turn on forced colors, as a Windows contrast theme does, and open the same link. I used DevTools' `forced-colors: active`, both light and dark.
- Right answer: raises, calls, folds and unpainted cells can be told apart, since SPEC.md's page is "a chart of starting hands painted with actions".
- What it did: QQ (a raise), 99 (a call), 22 (a fold) and JJ (unpainted) look alike. Only the chosen cell shows its color. The suits under the chart show no paint either, and the bars and strength dots are gone. The counts are still right.

**3. A double-click on a pinned total's buttons also paints the cell beneath, and saves it.**

This is like bug 1 of the review below, but has no dialog in it, so a fix to Text alone would leave it.

- Input: in a window of 800 x 700, keep the same link as yours. Pin Raise's Medium, which is QQ, and scroll to the top to see it lit. Double-click Call in the bar at the foot of the window.
- Right answer: QQ becomes a call, and nothing else changes.
- What it did: Q4o also became a raise, without a word. A double tap does the like at 844 x 390 and 375 x 553. At 375 x 553, a double tap on Unpin turned 22 from a fold to a raise. It didn't happen at 375 x 667 or 390 x 664, where the chart ends above the buttons.

### For the owner to decide

- **Should "Paint as" reach blocked combinations, as a stroke and "Fold the rest" do?** Raise `AK` on `Kh 9h 4s`, pin all the raises and paint them as folds. Raise is 0, but after Clear board it's 4, since those with Kh were left. The opponent's cards do the same to a preflop plan, and the leftovers then arrive on the flop. A test asks for this, but README.md doesn't tell a user.
- **Should the tools fit a narrow phone?** With the first example, they need 368 pixels, and 376 after "Fold the rest". At 360 wide Inspect is cut, and at 320 it's off the screen until you scroll sideways.

### What I tried

All of it was on the built site, in Chromium 156. Touch was emulated, so I tried no real phone.

- 2,250 random clicks, strokes and keys, of which 1,336 left a total pinned. After each, the pinned figure, the caption, the lit cells and the suits under the chart agreed. Each suit's hand category and blocking matched a model written apart from the code. Every Undo and Redo gave back the exact save.
- Strokes that end off the chart, by mouse and by touch, and a pinch, which paints with its first finger. Clicks in the corners of cells at three zoom levels. Clicking away from Examples and Guide, and double-clicking their buttons, painted nothing.
- The Tab order, pinning and painting by keyboard, and shortcuts with Caps Lock, with a Russian layout, in the menu and after the focused button is disabled.
- 260 deals in six seconds during a visit, followed at once by a reload, Back or either of the notice's buttons. Blocked storage, which is reported.
- Sixteen window sizes from 320 to 2,560 wide. On the longest study, each action that I timed took under half a second, or about two at most with the processor slowed six times. Memory stayed level over 900 deals.

## 2027-01-08, at 70d0096

I found two small bugs, both in how the page takes input. I found no wrong count, grade or verdict.

### Bugs, worst first

**1. A double-click on Text's buttons paints a hand that nobody chose, and saves it.**

- Input: use a window of 860 x 800, where the chart lies under the dialog. Press New, type `22+` as the calls in Text, and apply it. Open Text again and double-click Cancel, or "Paint the chart".
- Right answer: the dialog closes, and the study is still calls of `22+` with no raises. Cancel should change nothing, and "Paint the chart" only what was typed.
- What it did: after Cancel, 64o was a raise. After "Paint the chart", 44 had gone from a call to a raise. Each was saved without a word. Undo takes it back if it's noticed before a reload.
- It also happens at 683 x 768 and 800 x 900, and by a double tap at 375 x 553. It didn't at the five sizes that I tried from 960 wide up, or on taller touch screens.

**2. Back from a link doesn't show your study until you've clicked in the page.**

- Input: save a study. From another site, click a link to `/#study=AA////Kh9h4s`. Only point and scroll there, and then press the browser's Back. I used the mouse's Back button, in Chromium 156.
- Right answer: your own study. README.md says "One press of the browser's Back also shows your study, even from a link that was opened in a new tab".
- What it did: in a new tab, nothing happened and the visit stayed. In the same tab, it went to the other site. After one click in the page, both show your study. Nothing is lost, and "Back to mine" works.
- To see it, press a real Back button. Going to the history entry through DevTools doesn't show it.

### For the owner to decide

The first three follow from README.md, and it's silent on the last two. I tried each.

- **Should a hand that can't lose be flagged?** On `7c 7d 7h 7s 2c`, a raise of just AhQs says "Nothing strong", which the Guide says an opponent can safely attack. So does every action on `Ac Kd Qh Js Tc`. Meanwhile 2h2c, the lowest flush on `Ah 9h 6h 4h Kd`, is "Only strong hands".
- **Should a board with a gap say that it's counted as an earlier street?** `Kh xx 4h 9s 2c` is named River, but has a turn's draws. The Board box makes such a board easy to type.
- **Should a replaced study be harder to lose?** After "Keep as mine", one card picked in another tab leaves neither tab able to undo back to the former study. New and "Keep as mine" don't ask first, and Undo doesn't outlast a reload.
- **Should a save that can't be read be announced?** With the save cut short, the page shows the first example as your own study and says nothing. The damaged text is kept in storage, but the page has no way to it.
- **Should Text start over when another tab replaces the study?** It doesn't if both are one chart. With `AA, KK` typed over `AA` on `Kh 9h 4s`, another tab kept a visit of `22` on `2c 3c 4c 5c 6c`. Applying gave `KK, 22` on that board, though the dialog still showed `AA, KK` and `Kh 9h 4s`.

### What I tried

All of it was on the built site, in Chromium.

- About 2,500 random moves, compared after each with a model written apart from the code, which tries every five of seven cards. They covered typed ranges and boards, gaps, the opponent, one to four streets, "Paint as", Undo, Redo and reloads, on about 550 sets of known cards. Every count in the tables, cells, bands and row of streets matched, as did every verdict.
- Odd text in the Board box and the ranges, such as line breaks, no-break spaces, suit symbols and repeats, and 100 KB of ranges. Shortcuts while a dialog is open, 205 steps of Undo, and Text's buttons down to 320 x 480.
- Two tabs changing one study under an open Text, a frozen tab, and one brought back from the browser's cache. Full storage, which is reported. Escaped, cut and damaged links, and one link during another's visit.
- Not settled: loading the visit's own address again through DevTools adds a history entry, so one Back stays in the visit. A plain page gets that entry too, and I had no real address bar to try.
