# Reviews

## 2027-01-09, of 20a9fc9
There are two small bugs, both in what covers what on a phone. I found no wrong plan, lost work or panic. Each input begins in town 1, with street 9 stroked forward.

### Bugs
1. **A notice covers Take their side, and takes its tap.**
   - Input: at 390 by 844, with a finger, stroke the road into the hamlet (street 177 forward), which is refused. Tap 8 Eel Lane (house 837) straight away, and then the middle of the card's button.
   - Right answer: the button is in sight, and the tap takes the side, for an average of 486 m. README.md says that a notice covers neither the legend nor the buttons.
   - What it did: the notice hid 89% of the button, with all of its label, for about five seconds. The tap did nothing, and the average stayed at 515 m.
2. **On a shorter phone, the words hide the house that loses most, and its label hides their figures.**
   - Input: at 390 by 664, about what a phone leaves between its browser's bars, tap 6 Crooked Row (house 230) and take their side.
   - Right answer: the words keep off the mark on 1 Pilgrim Lane. README.md says that they do if they have anywhere else to go. They're 101 pixels tall, and there are 126 between the card and the ring.
   - What it did: the words lay over that house, so the ring circled only text. "Loses most" was printed over the count of houses that lost, 867, which couldn't be read. The label lay on the words for 9 of 56 houses at this size, and for none at 960 by 600, 390 by 844 or 844 by 390.

### For the owner to decide
- **Should a double tap on Take their side count once?** At 390 by 844, two taps 150 ms apart for 16 Bell Alley take the way to the pharmacy, and then the way to the bank. The words tell only of the second, and one Undo leaves 528 m, not 515 m. At 960 by 600 the card moves after the first click, so the second lands on the map and closes it.
- **Should something point to a mark that's outside the window?** Tap 16 Bell Alley, zoom in once and press W. The house that loses most is off the screen, and so is its mark.
- **Should the words be readable in a window that's too small?** README.md lets them go underneath. At 375 by 553, after taking 16 Bell Alley's side, the label "bank" hides the average's "515 m", and the card hides "Loses most".
- **Should a refused side say which stroke is in its way?** Taking random houses' sides one after another from two-way, the first refusal came at the 3rd to the 18th, in 30 runs. That's as README.md says, but the notice doesn't tell which of your strokes to let go.

### What I tried
- **In Chromium, with a GPU in software:** taps that slip and very short flicks, by mouse and finger; lifting a stroke over a button; W and T under the New town question; N while a stroke is held; clearing and undoing; losing the GPU; 80 random steps; and 56 houses' sides in each of four windows.
- **Without the page:** 360 runs of 14 random strokes, neighbors' strokes, sides and lettings-go, in towns 1 to 6. The town stayed connected, one Undo would always have brought back the plan, and all 574 sides that were granted gave exactly the two-way drive. An avenue that was being left alone turned in 9 of 723 changes, and each time keeping it would have trapped a district.
- Towns 1 to 250 can each be made and have a side taken. In towns 1 to 30, no house's old way traps a district by itself, whether the town is two-way or has had one neighbor's stroke.

I read the traffic's code and claims, but didn't measure it again. Nothing was run on a real GPU or phone.
