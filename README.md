# Lunch for the Basement

A sandwich has been circling the pneumatic tubes of Pruitt & Sons since 1987. Tonight the Department of Anticipation, which closed years ago, would like to play you for it.

This is a game for one player, on a web page. You and the basement each hold a secret order, which is a stack of tomato, cheese, pickle and toast. You take turns changing the tubes, and after each move the sandwich makes a lap, being flipped, peeled and piled up on the way. You want it to come home stacked as you ordered, while the basement works out your order by watching you.

## Running it

The game is written in Stet, whose pages are experimental. You need Stet, and Node 22.15 or later. Run this in the project's folder, and open http://127.0.0.1:8080.

    stet run --watch

## Playing a round

Pick a tile from the tray, and click a room to pencil it in. Clicking the room again rotates the tile. The ticket previews the sandwich that this move would make, and each colored strand is the route of one layer. When you like what you see, press **Send it**.

A night is dealt from a random seed. To play seed 1, paste this line into the browser's console. It replaces any night that you have saved.

    localStorage.night = '{"seed": 1}'; location.reload()

From the top down, the sandwich is now cheese on tomato on pickle on toast, and your order is toast on tomato on pickle on cheese. You can win round 1 in two moves.

1. Pick the **Hairpin**, and click room 103. The ticket says "This lap earns 1 crumb." Press **Send it**.
2. Watch your lap, or press **Skip the lap**. The basement sends up a slip with its first guess, and lays a twist in room 104.
3. When its lap is over, click room 101, with the hairpin still selected. The ticket says "That's your order!" Press **Send it**.
4. After that lap, a dialog says "Lunch is served!"

You can also play from the keyboard. The keys 1 to 7 select a tool, the arrows go from room to room, R rotates, S sends, and Escape puts the tile back. F skips a lap, P rings the porter, and U takes back a move.

## The rules

### Tiles and moves

A move lays a tile or rotates one. A tile may replace another, but the one that was just worked on is too warm to touch. A floor goes dark every three laps, and there a tile can be rotated but not laid.

| Tile | What it does |
|-|-|
| Hairpin | It turns a piece over. |
| Fork | It peels the top layer off to one side. A lone slice goes straight on. |
| Junction | It waits for every piece that could reach it, and piles them with the first in at the bottom. A dead heat piles them from below, the left, the right and then above. |
| Bend | It sends a piece round a corner. |
| Twist | It swaps a piece's top two layers. |
| In-tray | It keeps a piece waiting. |

Each lap starts with the sandwich that the last one left. Pieces go straight through empty rooms, and thin ones fly faster. A return pipe, which is a chain of junctions, catches whatever leaves by the sides or the bottom.

A move is illegal if a piece would leave through the roof, run into a fork or a junction the wrong way, be caught in a loop, or wait for ever. A junction opens only once in a lap. It goes by where the tubes lead, however thin a piece is, so two junctions can wait for each other. A piece that could have come, and goes another way, costs it no time.

### Winning

- You move first. The two orders differ, and neither is the first sandwich or one that the first move could make.
- A lap that delivers exactly someone's order gives them the round, whoever moved. Three rounds take the night.
- Each of your laps earns a crumb for each layer that's in place, unless that sandwich has been round before. If nobody is served in twelve laps, the most crumbs take the round, and a tie is yours.
- A round ends with a dialog that shows both orders. You go on from there, or from the tray once you've closed it by Escape or a click outside it.
- Until that dialog is closed, a click or a tap on the spot where **Skip the lap** is does nothing, even if the dialog's own button has come up there.

### The basement

- The basement learns only by watching. It supposes that you like crumbs, and updates its odds after each of your moves, so it can be bluffed. From round 2 it uses those odds to block you.
- It starts with all 24 orders open, including its own and those that are never dealt, so that its slips don't hint at its own order. A slip can therefore name one of those.
- It's polite at first. It doesn't go for the win on its first move, or on its second in rounds 1 and 2, unless every legal move would win. After that, it always takes a win that's there.
- From round 2, when its newest slip names a whole order, its reply doesn't make that sandwich. The exceptions are that it's the basement's own order, or that its legal moves and its politeness leave it no choice. It may still leave that order within your reach.

### The slips

The basement's slips tell you what it has worked out about you.

- A slip may venture a long shot, even one that it has shredded. A slip that names a whole order is never shredded.
- The newest slip is on top. When one arrives, the slips go back to their top, without moving the page or the focus. Between arrivals they stay where you leave them, even after a take-back.
- On a laptop, the slips always have room for the whole of the newest one, and stay in sight as the page scrolls. The porter's list gets what's left above the notes, and scrolls if that isn't enough.

### Your notes

Your yellow notes work out the basement's order in the same way. While a round is on, they say "no" to just the orders that you can tell it doesn't hold.

- It can't hold your own order, or any sandwich that has been round.
- It can't hold one that the round's first move could have made.
- It can't hold a sandwich that it could have made and didn't, once it had stopped being polite. Passing one up while polite rules nothing out.

The other orders share all the odds, by how well they explain its moves. When you draft a move, the ones that your lap or its reply would serve are ringed, and the risk is the sum of their odds. That's an estimate of the chance that the basement is served, which runs high for slight risks and low for grave ones. It doesn't count a loss on crumbs. No figure is rounded to 0% or 100%, since those read "<1%" and ">99%".

### The night porter

Press **Ring the porter** to ask what you can make. Each round starts with two calls, and unused ones don't carry over. You can ring only on your turn, and only once in it. Ringing leaves your draft alone, and his list stays until you send a move or take one back. The basement never hears that you rang, and he doesn't know its order.

- The list has each sandwich that a legal move could make, with the crumbs that it would earn and the lowest risk of any move that makes it, as the ticket and your notes would give them.
- Your own order comes first, and is marked. The rest go by most crumbs, then by lowest risk, and then by fillings from the top down, in the order tomato, cheese, pickle, toast.
- Picking an entry selects the tool and pencils in the safest move that makes it. Ties go to the lowest room number, and then to the first tool in the tray, where a rotation is the wrench's. It's an ordinary draft, and nothing is sent.
- Picking it again goes on to the next room where it can be made, with that room's safest move. Rooms go by risk and then by number, and the last leads back to the first. Once you've changed the penciled move or put it back, the entry starts again from its first room, even if you pencil the same move by hand. Pointing at another room changes nothing.
- Risks are always compared as they're shown, with "<1%" between 0% and 1%, and ">99%" between 99% and 100%. So two moves that both read 3% tie.
- On a laptop his list comes within five seconds, whatever the connection does. If his worker hasn't started after a second and a half, the page works the list out itself, and is busy while it does. An answer that comes after that changes nothing.

### Taking a move back

**Take it back** undoes your last move and the basement's reply, at once, with no lap and no sound. You get one in each round, and an unused one doesn't carry over. It works only on your turn, once you've sent a move in this round, so a move stands if it or its reply ended the round.

- Everything goes back to how it stood just before you sent that move, and the basement forgets it.
- The move is penciled in again with its tool, which is the wrench for a rotation. It replaces any draft that you had, and is an ordinary draft itself.
- The porter's calls are the one thing that isn't handed back. If you had rung on the turn that's undone, that call stays spent and its list is gone, even if you send the same move again.
- If you had rung on the turn that you go back to, that list returns at no cost. A move that you picked from it comes back as his pick, unless you've reloaded since.

### Saving, and other tabs

- The night is saved in the browser after each move, call and take-back. A reload brings it back, along with the porter's list at no cost.
- Any save opens if its moves are legal, and no round has more than two calls or one take-back. Any other gives way to a new night. A save from before there was a porter has both its calls, and one from before there were take-backs has its take-back.
- Every tab follows the same night, with the same calls and take-backs, and you can move in any of them. Only the tab that takes a move back gets it penciled in.
- A tab that hasn't yet heard of a take-back catches up when it next moves, and that move is dropped. A tab that has missed only ordinary moves overwrites them when it next saves.
- If the browser can't save, the tab plays on, and follows no other tab until it can save again. A reload then loses the unsaved moves, and hands back the calls and take-backs that went with them.

### The arrows and the focus

- An arrow goes one room on from the drafted room, whether that's penciled in or pointed at, or else from the room that has the focus. With neither, it goes to 403.
- An arrow that points out of the offices does nothing. One that goes from a pointed-at room into the penciled one leaves its tile as it lies.
- When it isn't your turn, an arrow moves the focus and drafts nothing, then or later.
- Ringing takes the focus to the porter's list. Tab goes through its entries, and Enter or Space picks one. The arrows still go from room to room.

### Colors and sound

- With forced colors, as in Windows' contrast themes, every mark still shows. A round in the score is an outline until it's won, the rings are in the theme's colors, and the warm room is edged with striped tape. The building and the sandwiches keep their own colors.
- No sound starts while the sound is off, or in a tab in the background. One that has started plays to its end, as do the rest of a chime's notes.

### Limits

- Once the closing dialog is open, Enter presses its button, even if you meant that for **Skip the lap**.
- While that dialog is open, a late click on **Skip the lap** is harmless only in a browser that has CSS anchor positioning.
- Loading doesn't check that the basement would have chosen its moves, so the notes can be wrong in a save that was edited by hand.
- The game has only been tried in Chromium, and not on Windows, on a real phone or with a real screen reader. Nobody has listened to its sounds.

## What's proved

`stet prove` proves the claims. They're about the rules, and about the few things that the page is said to do below. The claims about the page rest on Stet's model of a page's vars, which is experimental.

Working out a lap, and whether a move is legal, is proved to end and never to panic. The other proofs say only that an answer is right if one comes.

### Moves and laps

- **No layer is lost or duplicated.** A lap that gets home delivers exactly the layers that set out, on any board (`lap.stet`, `position.stet`).
- **Either player's move is legal just when it changes an office, keeps to the rules on warm and dark rooms, and lets every piece get home.** A refused move changes nothing (`position.stet`, `lap.stet`, `round.stet`). A junction's waiting is taken as given, even for a lone slice that would never come. Which way each tile sends a piece, and the reason that's given for a refusal, are only tested.
- **A move changes its own room and no other.** It leaves that room warm, counts as one lap, adds its sandwich to those that have been round, and is recorded as it happened (`position.stet`, `round.stet`).
- **There's always a legal move** until the twelfth lap is over (`position.stet`). That a round's first tubes work is checked as it's dealt.
- **The list of what can be made next has just the sandwiches that legal moves make** (`position.stet`). The deal, the basement and your notes all go by it.
- **A preview comes true.** The lap that follows a move has its preview's route, timing and sandwich (`round.stet`). The page sends only the move that's drafted, and only on your turn (`workbench.stet`, `game.stet`).
- **An arrow never sends a move, and drafts one only on your turn** (`keys.stet`, `workbench.stet`).

### The deal and the score

- **Each deal is fair, and the crumbs, the score and the night's winner are counted as the rules say** (`round.stet`, `night.stet`).
- **You're served exactly when the sandwich is your order,** and no move changes either order. A round in which nobody is served goes to the right player on crumbs (`round.stet`).

### The basement and your notes

- **The basement's move is legal, and keeps to the rule on politeness and wins** (`opponent.stet`).
- **From round 2, it doesn't serve the order that it has just named,** apart from that rule's exceptions (`opponent.stet`, `slips.stet`). That the page shows that slip on top is only tested, as is which move it makes instead.
- **The basement can't peek.** Swap your order for any other, and its moves and slips stay the same until somebody is served (`round.stet`, `opponent.stet`, `spike.stet`). The page plays just the move that it picks, and checks every time that it's the basement's turn. No other move is ever played but yours, apart from replaying a round to load a save or to take a move back (`game.stet`, `app.stet`).
- **Your notes can't peek either.** While a round is on, their odds and rings are the same whatever the basement's order is (`suspicions.stet`).
- **The notes give no odds to the orders that the rules say it can't hold.** The basement's real order is never one of those, as long as it has chosen its own moves (`suspicions.stet`). It's only tested that every other order gets some odds, and so that the notes never say "no" to the real one.
- **The notes know which orders a move puts in danger.** The basement's reply never serves any other (`suspicions.stet`). Ringing those orders, and adding up their odds as the risk, are only tested.

### The porter

- **He lists each sandwich that you can make, once, and no other.** Each move that he offers is legal and makes its sandwich, and an entry's first move has the lowest risk of any that makes it (`advice.stet`). His risks and crumbs are those of your notes and the ticket, right or wrong. The order of the entries, of the later rooms and of ties is only tested.
- **When he pencils a move in, it has the right tool and lies the right way,** and nothing is sent (`workbench.stet`, `drafts.stet`). That picking an entry always pencils in that entry's move is only tested.
- **A night never records more than two calls in a round,** and a call is spent just when you ring at a time that the rules allow (`calls.stet`). That you can't ring during a lap is only tested.
- **He carries no tales.** His list is the same whatever the basement's order is (`advice.stet`), and the calls in a save have no effect on the basement's moves or slips (`diary.stet`, `game.stet`). That ringing changes nothing but your calls is only tested.

### Take-backs

- **The basement forgets a move that you take back.** In any night that could be loaded from a save, taking back a move and its reply leaves exactly the night that was there before, and gives you that move (`take_backs.stet`). The record of the take-back has no effect on the basement's moves or slips (`diary.stet`). A take-back deals the round again, and checks every time that the earlier moves are legal. That it's the same deal is only tested.
- **A night never records two take-backs in a round,** and one is allowed just when the rules say. It never changes who took the earlier rounds (`take_backs.stet`). That it's refused during a lap is only tested.
- **Undoing a turn hands back none of the porter's calls.** A call on that turn buys no list later, and one on the turn that you go back to keeps its list (`calls.stet`). That each take-back applies this rule is only tested.

### Sound

- **No sound starts when the rules forbid it** (`sound.stet`, `app.stet`). Only `speaker.stet` can use the browser's audio (`package.stet`). That the right sounds do start is only tested.

## What's only tested

`stet test` runs the tests, a few of them in Chromium, and `--scripts` adds those in test/. Besides the gaps that are named above, these things are tested and not proved.

- Each tile does what the table says, including the order of the layers and the timing, and each layer's route is unbroken.
- Each round's first tubes work, there are always two orders to deal, and neither gives the other away. Nothing else makes the deal or the basement panic.
- The basement deduces and blocks well, its slips don't contradict themselves, and the notes' odds are right.
- The porter's whole list is right, and comes in time on a bad connection.
- A save brings back the same night, and the rules on saving and other tabs hold. So a tab that hears of each save never undoes another's moves, except by a take-back.
- An arrow takes you where the rules say.
- A late click on **Skip the lap** costs no ending, at the sizes of a laptop, a tablet and a phone.
- Each mark is plain in Chromium's light and dark forced colors.
- The newest slip can be read in laptop windows from 600 high, and only an arrival scrolls the slips.
- The page draws what it should, each key and button does its job, your move is sent when you ask, and the basement answers.

## The code

The program is in site/src, and `stet release` writes the site to site/dist.

- `rules/` and `basement/` have no vars or views. Your calls are counted in `rules/calls.stet`, and a move is taken back in `rules/take_backs.stet`.
- `save.stet` holds the night, and has the rule for which tab's night stands. `game.stet` makes the moves, `blower.stet` flies their laps, and `workbench.stet` holds the move that you're drafting.
- `scene/` draws the building, and `desk/` draws the panels beside it. The porter's list is worked out in `desk/advice.stet`, and the guard against a late click is in `desk/late_click.stet`.
- The tests share their ways of playing the page in `helpers.tests`, and of making moves in `rules/helpers.tests`. A spec function or a test's model may look like a copy of the code, but it's kept apart so that one slip can't change both.
- `rules/proofs/` has the longer proofs about laps, and none of it is built. Start with `steps.stet`, which says what a lawful lap is. `ending.stet` shows that one ends, and `following.stet` shows that neither the order of its steps nor a junction that empties a bottom corner can send it astray.

The page uses Stet's look, icons, dialogs, tooltips and shortcuts. It leaves out toasts, because a slip has to stay where it can be reread, and list_keys, because that moves along one axis and the rooms have two. The porter's list leaves list_keys too, since the arrows belong to the rooms, and data_table, since it's a set of buttons in a fixed order, and 24 rows wouldn't fit beside the building.
