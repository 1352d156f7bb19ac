# Reviews

## 2027-01-08, at 1fa0866

One bug, at the end of a round. None was found in the rules, the porter or the take-back.

### What I tried

- I played 73 rounds of the built page in Chromium, with reloads, against a model of the rules that I wrote apart from it. 18 nights were finished, and 42 rounds went to crumbs. It agreed on 4,901 previews and refusals, on 125 of the porter's lists, and on the crumbs, the verdicts, the rings and each "no" in the notes. After each of 46 take-backs, the desk and the building were as they had been.
- I froze a tab, or left it and came back by the Back button, while another played on into round 2. I did so on my turn, during a lap and while the basement thought. It caught up every time.
- I tried storage that's blocked or full, damaged saves, the largest seed, double clicks, U with Ctrl, Alt, Meta or Caps Lock and under a dialog, touch, and widths from 320 to 1366.
- I didn't try another browser, a real phone or a screen reader, and didn't listen to the sound.

### The bug: a late click on "Skip the lap" throws away the end of the night

**Input.** Open the night saved as `{"seed": 1, "earlier_winners": ["you", "you"]}`. Send the hairpin in 102, and let the basement reply. Send the hairpin in 403, which makes your order. Aim at "Skip the lap", and click once, 0.1 seconds after the lap has ended by itself.

**The right answer.** The dialog "You take the night!", with both orders and the basement's farewell, as there is without the click. The click was meant to skip a lap, and one that's late does nothing after any other lap. "New night" asks before it shreds a score.

**What it did.** The click landed on "Work late again", which had just appeared in the same spot. With no question, the page showed lap 1 of a new night at 0 to 0, and saved it over the old one. The dialog never came, and the ending can't be got back. A tap on a phone 390 wide does the same.

In an earlier round the click lands on "Next round". The score is kept, but you never see the basement's order. On `{"seed": 1}`, with the hairpin in 103 and then in 101, that happened 0.1, 0.3 and 0.6 seconds after the lap. A quick double click that itself skips the lap does no harm.

### For the owner to decide

1. **Should a take-back hand back the porter's call?** On seed 1, send the hairpin in 103, ring on lap 3, press U and send the same move. It's the same lap 3, but the list is gone and only one call is left. The ticket puts "the rest of my desk" back, while the porter's ticket allows only two calls in a round. README.md and the handbook give this as the rule.
2. **Should a tab that has missed a save be able to overwrite it?** Save round 2 of seed 1, with one round won, without letting a tab on lap 1 of round 1 hear of it. Send the hairpin in 301 there. The save goes back to round 1, and the won round is lost with no warning. I saw this only in the simulated browser, by `store(…, is_heard: false)`, and couldn't make Chromium miss a save.
3. **Is it all right that a reload hands everything back when the browser can't save?** With storage full, I rang twice and took a move back. After a reload I had two calls and the take-back again. The page does say that it couldn't save, and README.md gives this as a limit.
4. **Should a take-back clear the other tabs' drafts?** Pencil the hairpin in 101 in a second tab, on lap 3 as in question 1, and press U in the first. The second goes back to lap 1 with its hairpin still penciled. Its preview is true there, but has changed from "That's your order!" to "This lap earns 1 crumb."
