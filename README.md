# Lunch for the Basement

A sandwich has been circling the pneumatic tubes of Pruitt & Sons since 1987. Tonight the Department of Anticipation, which closed years ago, would like to play you for it.

You each hold a secret order. Take turns laying or rotating a tube tile, and after each move the sandwich makes a lap, being flipped, peeled and piled up on the way. Get it past your desk exactly as ordered to take the round. Three rounds take the night.

Pick a tile, click a room, and check the preview. Each colored strand is the route of one layer. Click the room again to rotate the tile, and then press **Send it**. The keys are 1 to 7 for tools, the arrows for rooms, R to rotate, S to send, F to skip a lap, P to ring the porter and U to take back a move. The basement's slips tell you what it has worked out about you, and your yellow notes do the same to it.

An arrow goes one room on from the drafted room, whether that's penciled in or pointed at, or else from the room that has the focus. With neither, it goes to 403. One that points out of the offices does nothing, and one that goes from a pointed-at room into the penciled one leaves its tile as it lies. When it isn't your turn, an arrow moves the focus and drafts nothing, then or later.

    stet run --watch    # serves the page, and needs Node 22.15 or later
    stet prove          # proves the claims
    stet test           # runs the tests, a few of them in Chromium. --scripts adds those in test/
    stet release        # writes the site to site/dist

It's written in Stet, whose pages are experimental. It has only been tried in Chromium.

## The rules

| Tile | What it does |
|-|-|
| Hairpin | Turns a piece over. |
| Fork | Peels the top layer off to one side. A lone slice goes straight on. |
| Junction | Waits for every piece that could reach it, and piles them with the first in at the bottom. A dead heat piles them from below, the left, the right and then above. |
| Bend | Sends a piece round a corner. |
| Twist | Swaps a piece's top two layers. |
| In-tray | Keeps a piece waiting. |

- Pieces go straight through empty rooms, and thin ones fly faster. A return pipe, which is a chain of junctions, catches whatever leaves by the sides or the bottom. Each lap starts with the sandwich that the last one left.
- A move is illegal if a piece would leave through the roof, run into a fork or a junction the wrong way, be caught in a loop, or wait for ever. A junction opens only once in a lap. It goes by where the tubes lead, however thin a piece is, so two junctions can wait for each other. A piece that could have come, and goes another way, costs it no time.
- A tile may replace another, but not the one that was just worked on.
- A lap can serve either order, whoever moved. The two orders differ, and the first move can't make either.
- A floor goes dark every three laps. There a tile can be rotated, but not laid.
- Each of your laps earns a crumb for each layer that's in place, unless that sandwich has been round before. After twelve laps the most crumbs take the round, and a tie is yours.
- The basement supposes that you like crumbs, and updates its odds on all 24 orders after each of your moves, so it can be bluffed. From round 2 it uses those odds to block you. It doesn't go for the win on its first move, or on its second in rounds 1 and 2, unless every legal move would win. After those polite moves, it always takes a win that's there.
- From round 2, when its newest slip names a whole order, its reply doesn't make that sandwich. The exceptions are that it's the basement's own order, or that its legal moves and its politeness leave it no choice. It may still leave that order within your reach.
- The basement learns only by watching. It starts with all 24 orders open, including its own and those that are never dealt, so a slip can name one of those. That way its slips don't hint at its own order.
- A round ends with a dialog that shows both orders. You go on from there, or from the tray once you've closed it. Until it's closed, a click or a tap on the spot where **Skip the lap** is does nothing, even if the dialog's own button has come up there. Escape closes it, and so does a click anywhere else outside it. Once it's open, Enter presses its button, even if you meant that for **Skip the lap**.
- The night is saved in the browser after each move, and loading accepts any save whose moves are legal. Every tab follows the same night, and you can move in any of them.
- With forced colors, as in Windows' contrast themes, every mark still shows. A round in the score is an outline until it's won, the rings are in the theme's colors, and the warm room is edged with striped tape. The building and the sandwiches keep their own colors.
- No sound starts while the sound is off, or in a tab in the background. One that has started plays to its end, as do the rest of a chime's notes.

## The slips

- A slip may venture a long shot, even one that it has shredded. A slip that names a whole order is never shredded.
- The newest slip is on top. When one arrives, the slips go back to their top, without moving the page or the focus. Between arrivals they stay where you leave them, even after a take-back.
- On a laptop, the slips always have room for the whole of the newest one, and stay in sight as the page scrolls. The porter's list gets what's left above the notes, and scrolls if that isn't enough.

## Your notes

While a round is on, the notes say "no" to just the orders that you can tell the basement doesn't hold:

- your own order, and any sandwich that has been round;
- any sandwich that the round's first move could have made, since those are never dealt;
- any sandwich that the basement could have made and didn't, once it had stopped being polite. Passing one up while polite rules nothing out.

The other orders share all the odds, by how well they explain its moves. When you draft a move, the ones that your lap or its reply would serve are ringed, and the risk is the sum of their odds. That's an estimate of the chance that the basement is served, which runs high for slight risks and low for grave ones. It doesn't count a loss on crumbs. No figure is rounded to 0% or 100%: those read "<1%" and ">99%".

## The night porter

**Ring the porter** to ask what you can make. Each round starts with two calls, and unused ones don't carry over. You can ring only on your turn, and only once in it. Ringing leaves your draft alone, and his list stays until you send a move or take one back.

- The list has each sandwich that a legal move could make, with the crumbs that it would earn and the lowest risk of any move that makes it, as the ticket and your notes would give them.
- Your own order comes first, and is marked. The rest go by most crumbs, then lowest risk, then by fillings from the top down, in the order tomato, cheese, pickle, toast.
- Picking an entry selects the tool and pencils in the safest move that makes it. Ties go to the lowest room number, and then to the first tool in the tray, where a rotation is the wrench's. It's an ordinary draft, and nothing is sent.
- Picking it again goes on to the next room where it can be made, with that room's safest move. Rooms go by risk and then by number, and the last leads back to the first. Once you've changed the penciled move or put it back, the entry starts again from its first room, even if you pencil the same move by hand. Pointing at another room changes nothing.
- Risks are always compared as they're shown, with "<1%" between 0% and 1%, and ">99%" between 99% and 100%. So two moves that both read 3% tie.
- Calls are saved with the night and shared by every tab, and a reload brings the list back at no cost. A night that was saved before he was hired has two calls left. If the browser can't save, a reload loses calls along with moves, and hands them back.
- On a laptop his list comes within five seconds, whatever the connection does. If his worker hasn't started after a second and a half, the page works the list out itself, and is busy while it does. An answer that comes after that changes nothing.
- Ringing takes the focus to the list. Tab goes through its entries, and Enter or Space picks one. The arrows still go from room to room.
- He carries no tales. The basement never hears that you rang, and he doesn't know its order.

## Taking a move back

**Take it back** undoes your last move and the basement's reply, at once, with no lap and no sound. You get one in each round, and an unused one doesn't carry over. It works only on your turn, once you've sent a move in this round, so a move stands if it or its reply ended the round.

- Everything goes back to how it stood just before you sent that move, and the basement forgets it.
- The move is penciled in again with its tool, which is the wrench for a rotation. It replaces any draft that you had, and is an ordinary draft itself.
- The porter's calls are the one thing that isn't handed back, since you never get more than two in a round. If you had rung on the turn that's undone, that call stays spent and its list is gone, even if you send the same move again. If you had rung on the turn that you go back to, that list returns at no cost. A move that you picked from it comes back as his pick, unless you've reloaded since.
- The night is saved as it now stands, and every tab follows it, though only this one gets the penciled move. A tab that hasn't yet heard of the take-back catches up when it next moves, and that move is dropped.
- A night that was saved before there were take-backs has its one unused. If the browser can't save, a reload loses a take-back along with the moves, and hands it back.

## What's proved

The proofs are about the rules, and about the few things that the page is said to do below. The rest of the page is only tested: what it draws, which key or button does which job, that it does act when you ask, and what it saves and shares between tabs. The claims about the page rest on Stet's model of a page's vars, which is experimental.

Working out a lap, and whether a move is legal, is proved to end and never to panic. The other proofs say only that an answer is right if one comes.

### Moves and laps

- **No layer is lost or duplicated.** On any board, a lap that gets home delivers exactly the layers that set out, and between laps the sandwich has each filling once (`lap.stet`, `position.stet`).
- **A move is legal only if every piece gets home,** with all the layers at the outlet to the desks. That goes for both players, and a refused move changes nothing (`position.stet`, `round.stet`).
- **No move is wrongly refused.** A move is legal if it changes an office, keeps to the rules on warm and dark rooms, and lets every piece get home (`position.stet`, `lap.stet`). A junction's waiting is taken as given, even for a lone slice that would never come. Which way each tile sends a piece, and the reason that's given for a refusal, are only tested.
- **A move changes its own room and no other.** It leaves that room warm, counts as one lap, adds its sandwich to those that have been round, and is recorded as it happened (`position.stet`, `round.stet`).
- **There's always a legal move** until the twelfth lap is over (`position.stet`). That a round's first tubes work is checked as it's dealt.
- **The list of what can be made next has just the sandwiches that legal moves make** (`position.stet`). The deal, the basement and your notes all go by it.
- **A preview comes true.** The lap that follows a move has its preview's route, timing and sandwich (`round.stet`). The page sends only the move that's drafted, and only on your turn (`workbench.stet`, `game.stet`).
- **An arrow never sends a move, and drafts one only on your turn** (`keys.stet`, `workbench.stet`).

### Winning

- **Each deal is fair.** The two orders differ, and neither is the first sandwich or one that the first move could make (`night.stet`).
- **You're served exactly when the sandwich is your order,** and no move changes either order. If nobody is served in twelve laps, the most crumbs take the round, and a tie is yours (`round.stet`).
- **The crumbs and the score add up as the rules say,** and three rounds take the night (`round.stet`, `night.stet`).

### The basement and your notes

- **The basement's move is legal, and it takes any win that's there** once it has had its polite moves. Before that it only wins if every legal move would (`opponent.stet`).
- **From round 2, it doesn't serve the order that it has just named,** unless that's its own, or every other legal move makes it too or is a win that it's too polite to take (`opponent.stet`, `slips.stet`). That the page shows that slip on top is only tested, as is which move it makes instead.
- **The basement can't peek.** Swap your order for any other, and its moves and slips stay the same until somebody is served (`round.stet`, `opponent.stet`, `spike.stet`). The page plays just the move that it picks, and checks every time that it's the basement's turn. No other move is ever played but yours, apart from replaying a round to load a save or to take a move back (`game.stet`, `app.stet`).
- **Your notes can't peek either.** While a round is on, their odds and rings are the same whatever the basement's order is (`suspicions.stet`).
- **The notes give no odds to the orders listed under "Your notes".** The basement's real order is never one of those, as long as it has chosen its own moves (`suspicions.stet`). It's only tested that every other order gets some odds, and so that the notes never say "no" to the real one.
- **The notes know which orders a move puts in danger.** The basement's reply never serves any other (`suspicions.stet`). Ringing those orders, and adding up their odds as the risk, are only tested.

### The porter

- **He lists each sandwich that you can make, once, and no other.** Each move that he offers is legal and makes its sandwich, and an entry's first move has the lowest risk of any that makes it (`advice.stet`). His risks and crumbs are those of your notes and the ticket, right or wrong. The order of the entries, of the later rooms and of ties is only tested.
- **When he pencils a move in, it has the right tool and lies the right way,** and nothing is sent (`workbench.stet`, `drafts.stet`). That picking an entry always pencils in that entry's move is only tested.
- **A night never records more than two calls in a round.** A call is spent just when you ring on your turn, with one left, and haven't yet rung on that turn (`calls.stet`).
- **He carries no tales.** His list is the same whatever the basement's order is (`advice.stet`), and the calls in a save have no effect on the basement's moves or slips (`diary.stet`, `game.stet`). That ringing changes nothing but your calls is only tested.

### Taking a move back

- **The basement forgets a move that you take back.** In any night that could be loaded from a save, taking back a move and its reply leaves exactly the night that was there before, and gives you that move (`take_backs.stet`). The record of the take-back has no effect on the basement's moves or slips (`diary.stet`). A take-back deals the round again and replays the earlier moves, and checks every time that they're legal. That the deal is the one that you were playing is only tested.
- **A night never records two take-backs in a round.** One is allowed just when it's your turn, you've moved, the round is still on and it has had none. It never changes who took the earlier rounds (`take_backs.stet`). That it's refused during a lap is only tested.
- **Undoing a turn hands back none of the porter's calls.** A call on that turn buys no list later, and one on the turn that you go back to keeps its list (`calls.stet`). That each take-back applies this rule is only tested.

### Sound

- **No sound starts while the sound is off, or in a tab in the background** (`sound.stet`, `app.stet`). Only `speaker.stet` can use the browser's audio (`package.stet`). That the right sounds do start is only tested.

## What's only tested

- That each tile does what the table says, including the order of the layers and the timing, and that each layer's route is unbroken. Laps are compared with examples worked by hand, with a model that works backward from the desk, and on random tangles with a model that works forward and knows which laps to refuse.
- That each round's first tubes work, that there are always two orders to deal, that neither gives the other away, and that nothing else makes the deal or the basement panic.
- How good the deductions and the blocking are.
- That a save brings back the same night. Loading checks that its moves are legal, and not that the basement would have chosen them, so the notes can be wrong in a save that was edited by hand.
- That a tab which hears of each save never undoes another's moves, except by a round's one take-back. Two tabs are played at random, and another is made to miss a take-back. A tab that has missed ordinary moves does overwrite them when it next saves.
- Where an arrow takes you. Random clicks, hovers and keys, in both players' turns, are compared with a model.
- The porter's whole list, with its order and its ties. On each of your turns in five rounds, it's compared with a model that tries every tool in every room. Two tabs ring, move and reload at random, and others are made to miss each other's saves.
- That a late click on **Skip the lap** costs no ending. Its spot is pressed again and again after three kinds of ending, on a laptop, a tablet and a phone. Once the dialog is open, that relies on the browser having CSS anchor positioning.
- That each mark is plain in high contrast. A script takes each one away in turn, in Chromium's light and dark forced colors, and compares pictures. It hasn't been tried on Windows.
- That the slips don't contradict themselves, that the newest can be read in laptop windows from 600 high, and that only an arrival scrolls them.
- The notes' odds. Random rounds are played against a basement for each order that it could hold.
- Everything that's drawn, and that the page does send your move and the basement does answer. Page tests read back the ticket, the strands, the flying sandwich, the slips and the notes. One drafts whole rounds by random clicks, hovers and keys, and compares what was on show with what was sent. Another makes the same clicks in nights that deal you different orders, and compares the replies and slips.

The porter tries every reply to every move, in a worker. That was timed by hand in Chromium, at 0.7 seconds on a first lap, and up to 1.4 on the heaviest boards that a search found. A script rings for him on connections that are silent, slow, cut off or answered late, where he took about 2.5 seconds at worst. He hasn't been timed on a phone, or heard through a real screen reader. A take-back on lap 11, which has the most moves to play again, took about a tenth of a second.

Tests check which sounds start, with the sound on and off and in a hidden tab. Another runs them in Chromium, but nobody has listened to them.

## The code

In site/src, `rules/` and `basement/` have no vars or views. `game.stet` holds the night and `workbench.stet` the move that you're drafting. `scene/` draws the building, and `desk/` the panels beside it. The porter's list is worked out in `desk/advice.stet`, and your calls are counted in `rules/calls.stet`. A move is taken back in `rules/take_backs.stet`.

`rules/proofs/` has the longer proofs about laps, and none of it is built. Start with `steps.stet`, which says what a lawful lap is. `ending.stet` shows that one ends, and `following.stet` that neither the order of its steps nor a junction that empties a bottom corner can send it astray.

The page uses Stet's look, icons, dialogs, tooltips and shortcuts. It leaves out toasts, because a slip has to stay where it can be reread, and list_keys, because that moves along one axis and the rooms have two. The porter's list leaves list_keys too, since the arrows belong to the rooms, and data_table, since it's a set of buttons in a fixed order, and 24 rows wouldn't fit beside the building.
