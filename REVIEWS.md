# Reviews

## 2027-01-08, of e264ef0

Two bugs, both on unusual input. None was found in Copy to.

### Bugs, worst first

**1. One link can freeze the page on every later visit.**

- Input: a tray's link whose name is `e` followed by 200,000 combining accents (U+0301), with Three Lanes' layout and an allowance of 8. It's `#tray=` and then the unpadded URL-safe base64 of `{"name": …, "layout": …, "allowance": 8}`, 534 KB in all. It has to be made on purpose, but anyone can send one.
- Right answer: the link opens at once, or it gets a sentence and changes nothing. Names are limited to 24 characters, and a link that someone sends mustn't spoil the game for the child who opens it.
- What happened: the name counted as one character, and the tray was saved. The page froze for 89 s. The next visit, with no link, froze for 91 s. From a level, opening My trays, which is the only place to delete it, froze for 88 s. With 100,000 accents a load took 23 s, and with 20,000 under 2 s.

**2. A hull can be shoved 18 mm through the tray's side, and stay there for two seconds.**

- Input: this legal tray, with an allowance of 8 and no ducks or spills. Each boat has one center notch of 2 dabs, and they launch Coral, Sunny, Iris.

  | Boat | Berth (x, y, heading) | Harbor (x, y, radius) | Hull |
  |-|-|-|-|
  | Coral | 130, 135, 160 | 50, 160, 30 | Skiff |
  | Sunny | 130, 225, 210 | 50, 200, 30 | Skiff |
  | Iris | 45, 180, 0 | 400, 180, 60 | A fan with a tail |

  Iris takes three strokes with Fold on. Cut close round the middle from bow to stern, then along the sheet's rim from the bow to 45°, and then just across the stern at the rim. That leaves spokes 0 to 7, 30 and 53 to 59 at 32 mm, and the rest at 7 mm.
- Right answer: README.md says that a hull stays in the tray, and that one which overhangs at its berth, by up to 3 mm, is inside within two steps.
- What happened: Coral and Sunny dock over Iris's berth. Iris is launched at 4.0 s with her tail 2.9 mm over the left side. It's 18 mm through by 4.4 s, and isn't back in until 6.1 s, 62 steps after her launch. The replay shows the tail cut off by the tray's rim. Some 450 of 3,000 draws of similar trays broke the two steps too. In the levels, 7 of 3,000 races with this hull did, all in the Grand Regatta, by a few steps and under 3 mm.

### For the owner to decide

- **Should picking the tray that's already open empty Undo?** Win a tray, lower its allowance, open My trays and press that same tray. Undo is now disabled, so it can't bring back the three stars or the dab that was taken. Pressing the open level's tab keeps Undo.
- **Should a number that's typed just before Launch get its sentence?** In Lay out, type 10 for a berth's x and press Launch. The race starts from the old berth, and the refusal goes with Lay out. Type 3 for the allowance instead, and the race starts with dabs taken and the stars cleared, with no word of either. Undo does bring those back.
- **Should the page say when it sets a save aside?** One illegal saved tray empties all twelve, as decided, but no sentence says so. It took a save edited by hand to see this.
- **Is it all right that a race can end just before a boat would dock?** In 4 of 2,400 drawn races, a boat would have docked 3 to 4 s after the race was called.

### What was tried, and held

The built page was driven in Chromium by mouse, keys and emulated touch. The drawn races ran on the rules alone.

- 622 random steps in two tabs on one tray, with 70 copies, 29 races and reloads. After each step, both tabs' dish, stars and launch order matched the save. Each copy changed just the twin, or was refused for want of soap, and one Undo put it back. No tray showed stars that it hadn't won.
- Huge, blank and fractional numbers in the fields. Links with huge numbers, markup, control characters or damage, and one for a thirteenth tray. Illegal saves. Storage that's full or blocked, which gets a warning. Coming back to the page after another tab changed it.
- Take Turns' six orders against six launches, and a race in Dishwater.
- 2,400 drawn races in levels and legal trays: none had a NaN or hit the time limit. In other races, 2,027 boats "Bumped to a stop", and each was at or within 8 mm of something at the time given.
- Twelve trays, each with ten extra pieces, jagged hulls and 30 dabs: a copy took 0.07 s, Launch 0.4 s and Try every order 1.3 s.
- Touch screens from 320 to 412 px wide, none of which scrolled sideways, and dark mode. At 320 px, a notch at "173.5° right" pushes the workbench a little past its card.

## 2027-01-08, a second review, of 5e9b978

Two more bugs. The code is as it was in the review above, whose bugs and questions are still open.

### Bugs, worst first

**1. A boat that has "Bumped to a stop" is swept a third of the way across the tray, by a boat that it barely slows.**

- Input: the Kitchen Sink, in fresh water, from the starting fleet. Make Sunny a Fish, with her notch at 25° left and 2 dabs. Give Iris 3 dabs, and launch.
- Right answer: the boats slide apart, or Iris is slowed by the boat that she's pushing. README.md says that bumps only take energy away, and that boats which overlap slide apart and no further. And the log mustn't leave a boat stopped that goes on at racing speed.
- What happened: Sunny meets the bottom side, and her last line in the log is "Bumped to a stop, 7.1 s". Iris then comes alongside. Sunny, who has no soap left, goes from 13 to 78 mm a second, and travels 189 mm sideways. Iris keeps to 70 to 73 mm a second, and docks only 0.1 s later than if she had met nothing. The replay leaves the label where Sunny stopped, with no boat under it.
- It takes only ordinary boats. In 53 of 5,000 drawn races of plain patterns, in Three Lanes, Crossroads and the Kitchen Sink, a boat went over 30 mm at over 30 mm a second after the log had ended its race. The furthest was about 200 mm, with three Skiffs in the Kitchen Sink: Coral at 15° left with 3 dabs, Sunny as she starts, and Iris at 15° left with 5.

**2. Of two links that are opened together, one tray is lost without a word.**

- Input: links to two trays with different names, opened in two tabs of one browser at the same moment, as "Open all" does for a folder of bookmarks. My trays is empty.
- Right answer: both trays are added, and each tab shows its own. README.md says that opening a link adds its tray, and that one which isn't added gets a sentence.
- What happened: only one tray was saved, and both tabs showed that one, with no sentence. The lost link had gone from its tab's address, so a reload can't bring it back. That happened in 8 of 8 tries at the same moment, 5 of 8 at 20 ms apart, 3 of 8 at 50 ms, and none of 16 at 100 ms or more. With three links at once, all three tabs showed the same tray.

### For the owner to decide

- **Should the page say "Soap on the left of the stern turns it right" of every hull?** In Three Lanes, make Sunny a Dart, with her notch at 10° left. She ends 25 mm to the right. Press Smaller three times and she ends 13 mm to the left, or 60 mm after five, with that sentence still under the mat. A full-size Dart goes left too, with 2 dabs at 30°. The dotted line does show it.
- **Is a boat that drifts at 5 to 15 mm a second still "creeping"?** README.md gives 2 or 3. Of the boats that ended "Out of soap" in 3,000 drawn races, half were going at over 5 mm a second when the race was called, and one in ten at over 11. And 38 of those races' 9,000 boats docked on the very track that their forecast said wouldn't dock.
- **Should the whole mat fit in a short window?** It's 352 px tall. At 683 by 690, the pinned tray leaves 250 px for it. On a phone that's on its side, at 568 by 320, it's taller than the screen, and the tray is out of view.

### What was tried, and held

The built page was driven in Chromium by mouse, keys and emulated touch. The drawn races ran on the rules alone, built as a native program. Both bugs were seen in the page.

- The logs and forecasts of 3,000 races of resized patterns, in all eight levels. No boat that kept to a track that was forecast to dock failed to. Each pattern's steering, at ten sizes and eight angles. In 4,000 trays with a berth in another boat's path, no pair carried each other off.
- Names with half an emoji, invisible or right-to-left characters, quotes or 24 family emoji: none spoiled the save. A name that's one zero-width space is accepted, and looks blank.
- Links with 200,000 nested lists, 30,000 ducks, a number of 500,000 digits, a name of 900,000 letters, a query or a trailing period. Each opened or got its sentence within 3 s.
- Dragging the launch order past its ends, and Launch or Undo while a boat is lifted. Letting go of a stroke off the mat. Double clicks on Launch and Remove. The piece list through Undo and Redo. The shortcuts after their button has gone.
- No worker, sound or clipboard, and a server that goes down after the page has loaded. The notes were counted, and Mute stops them in mid-race. Memory stayed at about 5 MB through 60 races.
