# Reviews

## 2027-01-08, at 1fa0866

One bug, at the end of a round. None was found in the rules, the porter or the take-back.

### What I tried

- I played 73 rounds of the built page in Chromium, with reloads, against a model of the rules that I wrote apart from it. 18 nights were finished, and 42 rounds went to crumbs. It agreed on 4,901 previews and refusals, on 125 of the porter's lists, and on the crumbs, the verdicts, the rings and each "no" in the notes. After each of 46 take-backs, the desk and the building were as they had been.
- I froze a tab, or left it and came back by the Back button, while another played on into round 2. I did so on my turn, during a lap and while the basement thought. It caught up every time.
- I tried storage that's blocked or full, damaged saves, the largest seed, double clicks, U with Ctrl, Alt, Meta or Caps Lock and under a dialog, touch, and widths from 320 to 1366.
- I didn't try another browser, a real phone or a screen reader, and didn't listen to the sound.

### The bug: a late click on "Skip the lap" throws away the end of the night

**Input.** Open the night saved as `{"seed": 1, "earlier_winners": ["you", "you"]}`. Send the hairpin in 102, and let the basement reply. Send the hairpin in 403, which makes your order. Aim at "Skip the lap", and click once, 0.1 seconds after the lap has ended by itself.

**The right answer.** The dialog "You take the night!", with both orders and the basement's farewell, as there is without the click. The click was meant to skip a lap, and one that's late does nothing after any other lap. "New night" asks before it shreds a score.

**What it did.** The click landed on "Work late again", which had just appeared in the same spot. With no question, the page showed lap 1 of a new night at 0 to 0, and saved it over the old one. The dialog never came, and the ending can't be got back. A tap on a phone 390 wide does the same.

In an earlier round the click lands on "Next round". The score is kept, but you never see the basement's order. On `{"seed": 1}`, with the hairpin in 103 and then in 101, that happened 0.1, 0.3 and 0.6 seconds after the lap. A quick double click that itself skips the lap does no harm.

### For the owner to decide

1. **Should a take-back hand back the porter's call?** On seed 1, send the hairpin in 103, ring on lap 3, press U and send the same move. It's the same lap 3, but the list is gone and only one call is left. The ticket puts "the rest of my desk" back, while the porter's ticket allows only two calls in a round. README.md and the handbook give this as the rule.
2. **Should a tab that has missed a save be able to overwrite it?** Save round 2 of seed 1, with one round won, without letting a tab on lap 1 of round 1 hear of it. Send the hairpin in 301 there. The save goes back to round 1, and the won round is lost with no warning. I saw this only in the simulated browser, by `store(…, is_heard: false)`, and couldn't make Chromium miss a save.
3. **Is it all right that a reload hands everything back when the browser can't save?** With storage full, I rang twice and took a move back. After a reload I had two calls and the take-back again. The page does say that it couldn't save, and README.md gives this as a limit.
4. **Should a take-back clear the other tabs' drafts?** Pencil the hairpin in 101 in a second tab, on lap 3 as in question 1, and press U in the first. The second goes back to lap 1 with its hairpin still penciled. Its preview is true there, but has changed from "That's your order!" to "This lap earns 1 crumb."

## 2027-01-08, a second review, at 2f48ee6

Two more bugs: the basement can serve you the order that it has just named, and the score can't be seen in high contrast. Neither loses data. The code hasn't changed since the review above, so its bug and its questions stand.

### What I tried

That review checked the rules, so I looked at what the basement chooses and says, the notes' figures, the flying sandwich and the page's surroundings.

- I played 3,000 rounds through the program's own rules, with no page: all five rounds of seeds 1 to 600, going for crumbs in two thirds of them and moving at random in the rest. Nothing panicked, and none of the 7,268 moves at 0% risk was fatal.
- I played 37 of those again in the built page in Chromium, skipping no lap. Its risks, 120 slips and 120 replies were the same. Every frame of 250 laps had each layer once, and the sandwich passed your desk as the ticket had it.
- I tried keys under the handbook and the "New night" question, a round that ends under that question, the focus after sending by keyboard, and the names that a screen reader is given. I also tried windows from 844 by 390 to 2560 by 1300, a processor six times slower, and ringing while offline or with the porter's script missing. The sound's output carried a signal, whether Escape or a click closed the invitation.
- 50 times, I took a move back within half a second of the reply, while a hidden tab was due to play that reply too. None was lost.
- I didn't try another browser, a real phone or a real screen reader, and didn't listen to the sound.

### Bug 1: the basement names your order, and then serves it to you

**Input.** Open the night saved as `{"seed": 488, "earlier_winners": ["you", "basement"]}`, where your order is toast on cheese on pickle on tomato. Send these, and let the basement reply to each:

1. the hairpin in 202, rotated once, which makes tomato on cheese on pickle on toast;
2. the twist in 403, which makes toast on pickle on cheese on tomato;
3. the fork in 105, which makes toast on tomato on cheese on pickle.

**The right answer.** A reply that doesn't make the order that it has just named. README.md says that from round 2 it uses its odds to block you, and this is round 3, which opens with "We shall be trying properly now." Of its 204 legal moves, only 6 make that order, and 194 neither make it nor leave it within your reach.

**What it did.** It sent a slip stamped "73% sure", ending "It's toast on cheese on pickle on tomato, isn't it." Then it laid the junction in 203, which made that very sandwich, and lost the round on lap 6.

It does the same at "96% sure" on seed 328, with the same earlier winners. Send the twist in 404 rotated once, the hairpin in 105, the fork in 204 rotated twice, and the twist in 204. In all, it served the order that it had just named in 13 of the 2,400 rounds after round 1, and in 10 of them before the last lap. It had a move that blocked you each time.

### Bug 2: in high contrast, the score, the rings and the warm room vanish

**Input.** Turn on forced colors, which is what Windows' contrast themes do. I used Chromium's emulation of `forced-colors: active`. Open `{"seed": 1, "earlier_winners": ["you", "basement"]}`, send the hairpin in 103, and let the basement reply. Ring the porter, and pick his first entry.

**The right answer.** The score shows one round each, four orders in the notes are ringed, and 403 is marked as warm, as they are in ordinary colors.

**What it did.** The score is just the words "You" and "Basement", with nothing beside them, and the page shows it nowhere else. The notes say "The ringed ones would do it", and none is ringed. 403 has no mark.

### For the owner to decide

1. **How hard should the basement try to block?** After round 1, it named your real order before 1,377 of its replies. Besides the 13 above, 42 left that order within your reach, and each time another move wouldn't have. On seed 343, round 2, it was 99% sure. That may be the difficulty that you want.
2. **Should the risk be nearer to how often you lose?** README.md calls it the chance that the basement is served, but it's too high for slight risks and too low for grave ones. Moves shown at 1% to 19% were fatal 60 times in 2,038, or 3%. Those at 60% to 79% were fatal 229 times in 265, or 86%, and those at 80% to 99% were 159 times in 160.
3. **Should a slip guess what the basement thinks is unlikely?** On `{"seed": 83, "earlier_winners": ["you", "basement"]}`, send the twist in 404, the junction in 404 rotated three times, the fork in 205, the twist in 201 rotated once, the fork in 102 and the junction in 101. It asks "Might you want the cheese on top?" at "7% sure", shreds that on the next slip, and asks it again at "2% sure". A blind guess is 25%. Also, a slip that names a whole order is never shredded, even when the next one contradicts it.
4. **Should the newest slip always be in sight?** On a phone 390 wide, scroll down to reread the greeting after your first move, and the next slips arrive out of sight above it. At 1366 by 625, about what a browser leaves of a 768-high screen, the fifteen-entry list on seed 1 squeezes the slips to 30 pixels, which shows none of their words.
5. **Should the porter give up on a stalled connection?** When the request for his script got no answer, the call was spent, and he was still "just trying the pipes" after 25 seconds. When it fails outright, the list comes within a second.
