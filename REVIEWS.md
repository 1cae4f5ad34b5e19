# Reviews

## 2027-01-08, at 70d0096

I found two small bugs, both in how the page takes input. I found no wrong count, grade or verdict.

### Bugs, worst first

**1. A double-click on Text's buttons paints a hand that nobody chose, and saves it.**

- Input: use a window of 860 x 800, where the chart lies under the dialog. Press New, type `22+` as the calls in Text, and apply it. Open Text again and double-click Cancel, or "Paint the chart".
- Right answer: the dialog closes, and the study is still calls of `22+` with no raises. Cancel should change nothing, and "Paint the chart" only what was typed.
- What it did: after Cancel, 64o was a raise. After "Paint the chart", 44 had gone from a call to a raise. Each was saved without a word. Undo takes it back if it's noticed before a reload.
- It also happens at 683 x 768 and 800 x 900, and by a double tap at 375 x 553. It didn't at the five sizes that I tried from 960 wide up, or on taller touch screens.

**2. Back from a link doesn't show your study until you've clicked in the page.**

- Input: save a study. From another site, click a link to `/#study=AA////Kh9h4s`. Only point and scroll there, and then press the browser's Back. I used the mouse's Back button, in Chromium 156.
- Right answer: your own study. README.md says "One press of the browser's Back also shows your study, even from a link that was opened in a new tab".
- What it did: in a new tab, nothing happened and the visit stayed. In the same tab, it went to the other site. After one click in the page, both show your study. Nothing is lost, and "Back to mine" works.
- To see it, press a real Back button. Going to the history entry through DevTools doesn't show it.

### For the owner to decide

The first three follow from README.md, and it's silent on the last two. I tried each.

- **Should a hand that can't lose be flagged?** On `7c 7d 7h 7s 2c`, a raise of just AhQs says "Nothing strong", which the Guide says an opponent can safely attack. So does every action on `Ac Kd Qh Js Tc`. Meanwhile 2h2c, the lowest flush on `Ah 9h 6h 4h Kd`, is "Only strong hands".
- **Should a board with a gap say that it's counted as an earlier street?** `Kh xx 4h 9s 2c` is named River, but has a turn's draws. The Board box makes such a board easy to type.
- **Should a replaced study be harder to lose?** After "Keep as mine", one card picked in another tab leaves neither tab able to undo back to the former study. New and "Keep as mine" don't ask first, and Undo doesn't outlast a reload.
- **Should a save that can't be read be announced?** With the save cut short, the page shows the first example as your own study and says nothing. The damaged text is kept in storage, but the page has no way to it.
- **Should Text start over when another tab replaces the study?** It doesn't if both are one chart. With `AA, KK` typed over `AA` on `Kh 9h 4s`, another tab kept a visit of `22` on `2c 3c 4c 5c 6c`. Applying gave `KK, 22` on that board, though the dialog still showed `AA, KK` and `Kh 9h 4s`.

### What I tried

All of it was on the built site, in Chromium.

- About 2,500 random moves, compared after each with a model written apart from the code, which tries every five of seven cards. They covered typed ranges and boards, gaps, the opponent, one to four streets, "Paint as", Undo, Redo and reloads, on about 550 sets of known cards. Every count in the tables, cells, bands and row of streets matched, as did every verdict.
- Odd text in the Board box and the ranges, such as line breaks, no-break spaces, suit symbols and repeats, and 100 KB of ranges. Shortcuts while a dialog is open, 205 steps of Undo, and Text's buttons down to 320 x 480.
- Two tabs changing one study under an open Text, a frozen tab, and one brought back from the browser's cache. Full storage, which is reported. Escaped, cut and damaged links, and one link during another's visit.
- Not settled: loading the visit's own address again through DevTools adds a history entry, so one Back stays in the visit. A plain page gets that entry too, and I had no real address bar to try.
