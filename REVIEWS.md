# Reviews

## 2027-01-09, of 20a9fc9
There are two small bugs, both in what covers what on a phone. I found no wrong plan, lost work or panic. Each input begins in town 1, with street 9 stroked forward.

### Bugs
1. **A notice covers Take their side, and takes its tap.**
   - Input: at 390 by 844, with a finger, stroke the road into the hamlet (street 177 forward), which is refused. Tap 8 Eel Lane (house 837) straight away, and then the middle of the card's button.
   - Right answer: the button is in sight, and the tap takes the side, for an average of 486 m. README.md says that a notice covers neither the legend nor the buttons.
   - What it did: the notice hid 89% of the button, with all of its label, for about five seconds. The tap did nothing, and the average stayed at 515 m.
2. **On a shorter phone, the words hide the house that loses most, and its label hides their figures.**
   - Input: at 390 by 664, about what a phone leaves between its browser's bars, tap 6 Crooked Row (house 230) and take their side.
   - Right answer: the words keep off the mark on 1 Pilgrim Lane. README.md says that they do if they have anywhere else to go. They're 101 pixels tall, and there are 126 between the card and the ring.
   - What it did: the words lay over that house, so the ring circled only text. "Loses most" was printed over the count of houses that lost, 867, which couldn't be read. The label lay on the words for 9 of 56 houses at this size, and for none at 960 by 600, 390 by 844 or 844 by 390.

### For the owner to decide
- **Should a double tap on Take their side count once?** At 390 by 844, two taps 150 ms apart for 16 Bell Alley take the way to the pharmacy, and then the way to the bank. The words tell only of the second, and one Undo leaves 528 m, not 515 m. At 960 by 600 the card moves after the first click, so the second lands on the map and closes it.
- **Should something point to a mark that's outside the window?** Tap 16 Bell Alley, zoom in once and press W. The house that loses most is off the screen, and so is its mark.
- **Should the words be readable in a window that's too small?** README.md lets them go underneath. At 375 by 553, after taking 16 Bell Alley's side, the label "bank" hides the average's "515 m", and the card hides "Loses most".
- **Should a refused side say which stroke is in its way?** Taking random houses' sides one after another from two-way, the first refusal came at the 3rd to the 18th, in 30 runs. That's as README.md says, but the notice doesn't tell which of your strokes to let go.

### What I tried
- **In Chromium, with a GPU in software:** taps that slip and very short flicks, by mouse and finger; lifting a stroke over a button; W and T under the New town question; N while a stroke is held; clearing and undoing; losing the GPU; 80 random steps; and 56 houses' sides in each of four windows.
- **Without the page:** 360 runs of 14 random strokes, neighbors' strokes, sides and lettings-go, in towns 1 to 6. The town stayed connected, one Undo would always have brought back the plan, and all 574 sides that were granted gave exactly the two-way drive. An avenue that was being left alone turned in 9 of 723 changes, and each time keeping it would have trapped a district.
- Towns 1 to 250 can each be made and have a side taken. In towns 1 to 30, no house's old way traps a district by itself, whether the town is two-way or has had one neighbor's stroke.

I read the traffic's code and claims, but didn't measure it again. Nothing was run on a real GPU or phone.

## 2027-01-09, of d8f8a0b
This looked where the review above didn't: at how a stroke is read and ended, at the traffic under bad plans, and at the detours, which are only tested. There are three small bugs, all seen in Chromium. One Undo takes back what the first two do. I found no wrong figure, lost work or panic. Each input begins in town 1, two-way, at 960 by 600, with the neighbors quiet, unless it says otherwise.

### Bugs
1. **A stroke that's taken back exactly can still be made.**
   - Input: press the mouse at (353, 394), move it to (386, 367) and (407, 332), go back through the same points, and let go at (353, 394). That's along streets 9 and 3, and back.
   - Right answer: nothing changes. README.md says that going back along a street in the same stroke cancels it.
   - What it did: the whole town went one-way. The words said "Average detour went from 0 m to 515 m" and "168 other streets turned". Without the page, I retraced 1,016 strokes of two to eight streets pixel for pixel, and 29 still asked for a street. At 390 by 844, 20 did. Each of the 360 strokes out and back along a single street was canceled.
2. **Letting go of the mouse over the map finishes the pen's stroke.**
   - Input: tap 16 Bell Alley. Hold street 9 forward with the pen. Then press the mouse on the card's heading, as if to select it, and let go over the map. Pressing on New town and sliding off it does the same, with no card open.
   - Right answer: the stroke is still held, or else dropped, as it is by a press on the map. README.md says that S finishes it, and that a held stroke changes nothing.
   - What it did: the stroke was made, and the average went from 0 m to 515 m.
3. **In town 15, the green ghost shows a stroke that's refused.**
   - Input: press N 14 times, and stroke where the ghost does, along the road to the castle (street 175 forward).
   - Right answer: the ghost is there to show how to stroke, so copying it makes the town one-way.
   - What it did: "Refused: that would leave 66 houses with no way out." Of towns 1 to 200, the ghost is on a district's only link in 15 and 116.

### For the owner to decide
- **How near to its start must a finger come back to cancel a stroke?** At 390 by 844, stroke street 9 from (155, 450) to (145, 459), and back. Lifting at (155, 450) or (157, 448) cancels it. Lifting at (154, 451) or (158, 447) makes the town one-way. So there are about four pixels to hit, and a phone has no Escape.
- **Should a second finger drop a stroke if it lands on the card?** README.md says that a second finger drops it. At 390 by 844, with 16 Bell Alley's card open, hold street 9 and touch the card with another finger. The stroke is still held, and lifting makes it. The card takes nearly a quarter of that window.
- **Should a stroke be easier to tap on a phone?** At 390 by 844, with the whole town shown, a tap three pixels from the middle of a stroked street never lets it go, and nine times in ten visits a house. For street 9 it opens 4 Anchor Walk's card. The heading says "Tap a stroke to let it go", but it takes zooming in first.
- **Should zooming add streets to a held stroke?** After street 9, hold street 40 forward with the mouse, for a forecast of 502 m. Press +, and move the mouse one pixel. The stroke jumps to the isle's bridge, takes the street between, and is refused. The forecast does show that.

### What I tried
- **Detours, against a search of my own:** every house under 400 plans in towns 1 to 20, reached by random strokes, neighbors' strokes, sides, lettings-go, clearing and undoing. All agreed to the meter. Every fifth house's card was checked too, and had the errand that had grown most.
- **The planner, in the same runs:** letting a street go never raised the average. In 1,174 forecasts against the isle's ring, just the ring would have turned, so no improvement had been saved up.
- **Traffic:** 25 runs of eight minutes in towns 1, 2, 3, 5 and 12. They followed street 9, 150 random strokes, 60 sides, or the 5 or 25 most harmful strokes that I could find, with average detours of up to 2,694 m. It never seized up. The worst were 0.06 cars in 100 hidden, 2 s under one car, and 220 trips in a minute.
- **Reading strokes:** the 1,016 strokes above, one way only, were each read as just their own streets, at both sizes.
- **Towns 1 to 200:** no two houses share an address, and no two errands share a house.
- **In Chromium:** the keys still work after the focused button is disabled or removed. If the mouse brings up a tooltip while the pen holds a stroke, the next Escape doesn't drop the stroke. I looked at the picture in a tall window with twice the pixels, in a very wide one, and in town 15.

Nothing was run on a real GPU or phone.
