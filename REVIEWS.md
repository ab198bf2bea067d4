# Reviews

## 2027-01-08, of a0db0f5

I tried the page in Chromium on a software GPU: double clicks, Escape in About, turning a phone, 300 random steps, six barnacles' cards in the 21 tested windows, and a walker's card in 13 others. I also ran the sea without the page, for an hour untouched in each of four shapes, and for four runs of about 18 minutes with random drags, sticks, sends, keeps and turns. No check found a shell overlapping another or hanging over an edge. In the random runs I also checked that no shell moved, no standard rose, nobody settled below its standard untold, and the tally and the log added up. Nothing panicked. I didn't try a real GPU or a real touch screen.

### Bugs

**1. A double click on "Keep it" sends the stone away.**
- Input: at 1200 by 750, leave the sea alone for 95 seconds, pause, and send stone no. 1 on from the log. A second later, pause, open the log, and double-click "Keep it".
- Right answer: the stone stays, the log stays open and the sea stays paused, as after one click. The viewer asked only to keep it, and README.md says that this "does just what catching does". "Stick here" is already safe to double-click.
- What it did: the log closed, the sea resumed, and the caption read "Stone no. 1 is sailing on with 162 barnacles." Forty seconds later the stone was under "Sailed", gone for good.

**2. A double click on "Send it on" can leave the stone where it is, and change who's followed.**
- Input: at 1200 by 750, leave the sea alone for 95 seconds, pause, and press "Follow a larva", which gives larva no. 3,768. Wait three seconds, open the log, and double-click "Send it on" for stone no. 1.
- Right answer: as after one click, the stone is "Sailing on" and larva no. 3,768 is still followed. The log's ticket says that the stone sets off, and that whoever was followed still is once the log closes.
- What it did: the log closed and the sea resumed, but no. 1 was still "Full" and no warning showed. A fifth stone rose all the same, and the card was now of barnacle no. 1,495. It depends on the view: in two others, with nobody followed, the stone did set off.

### For the owner to decide

- **Should "Follow a larva" prefer one that can be told to stick?** README.md says that "Stick here" is gray where there's no room, but that's the usual case. Sampled each second for 20 minutes of an untouched sea at 1200 by 750, it was gray for the larva that the button picks 755 times in 1,200. Three of those times the card didn't say that there was no room. The ticket lets any walker be told, and the brief forbids overlaps, so the nearest spot with room would be another way out.
- **Should "Follow a larva" pass over those that are outside the sea?** At 390 by 844, wait five seconds, pause, turn to 844 by 390 and press it. The card is of larva no. 377, but the view zooms in on another stone and shows no ring. README.md does say that the view holds still for one that's outside. It's rare without a turn: twice in 6,000 samples.
- **Should turning a phone be able to lose a leaving stone?** At 844 by 390, after 247 seconds, stone no. 4 is in view and the caption offers to catch it. Turn to 390 by 844, and a tenth of a second later it's under "Sailed". Unturned, it could be caught for at least three more seconds.
- **Do very low windows matter?** A walker's card covers part of the tally at 568 by 270, 640 by 280 and 740 by 280, which a phone on its side may give once the browser's bars show. A barnacle's card does at 480 by 300, and at 640 by 240 it just reaches the buttons too. None of these is among the fifteen sizes that README.md promises.

## 2027-01-08, of 17c57f6

I looked where the first review didn't. In Chromium, on a software GPU and with emulated touch, I tried finger taps and a pinch, letting go of a stone over a button and behind the log, the focus after a button goes away, double clicks on the buttons that open and close dialogs, and the log's pictures at double density. Without the page, I looked for stones that jam, never surface, never fill or never get away. That was 16 runs of 25 minutes in four shapes of sea, with up to eight stones, and 96 arrangements made by dragging. They showed only the wedged leaver below, and nothing panicked. One of my browser runs hung, and I didn't find out why. The same steps then finished twice, in parts and whole, so I don't count it. I didn't try a real GPU or a real touch screen.

### Bugs

**1. One tap of a finger on a walking larva can make it stick for life.**
- Input: at 390 by 844 with a touch screen, leave the sea alone for five seconds. With a finger, drag the stone at (270, 175) to (325, 80), hold it for two seconds, and let go. Pause, and tap once at (325, 80), which is where the card's "Stick here" is about to appear.
- Right answer: the card of larva no. 160 opens, the sea stays paused, and "Settled" stays at 96. That's what a mouse click there does. The viewer only asked to follow it, and the ticket says that "A larva that I haven't told to stick still settles only on a spot that meets its standard."
- What it did: the larva settled on a spot of 52, with a standard of 71. The card read "Barnacle no. 160" and "You chose its spot.", "Settled" went to 97, and the sea resumed. It can't be undone. It also happens with the sea running, at 844 by 390 from (575, 90) to (780, 80), and at 1200 by 750 from (830, 180) to (1115, 100).

**2. A finger's tap on a larva in the top right corner opens no card.**
- Input: as in 1, but drag the stone to (350, 32) and tap there, which is where "Stop following" is about to appear.
- Right answer: the card of larva no. 225 opens, as it does for a mouse click there. The caption says "Tap any larva or barnacle to follow it."
- What it did: there was no card, and nobody was followed.

### For the owner to decide

- **Should a pinch on a leaving stone catch it?** At 390 by 844, pause after 189 seconds, when stone no. 4 is leaving, and pinch on it for a closer look. The warning goes and no. 4 stays. Resume, and 41 seconds later the founders' stone sets off in its place, with 215 barnacles. README.md says that taking hold of a stone catches it, but of a pinch only that it zooms.
- **Should a leaver be able to get wedged?** In a sea 3.55 times as wide as it's high, I asked for a stone every second and for larvae every ten. Stone no. 9 set off after 12 minutes, lodged behind two staying stones at the edge, and took 286 seconds to go. Four stones with higher numbers set off meanwhile, and the warning names only the lowest. I saw this once, without the page. In the other runs, no leaver took more than 45 seconds.
- **Should "Follow a larva" offer more than two?** At 1200 by 750, five presses during one pause gave nos. 445, 244, 445, 244 and 445. If "Stick here" is gray for both, pressing again won't find one that can be told.
- **Should a closing dialog let a second click through?** The first review's bug 2 isn't only about "Send it on". At 1200 by 750, pause after 95 seconds, press "Follow a larva" twice, three seconds apart, and wait three more. Open About, and double-click "Back to the sea". The card changes from larva no. 3,296 to no. 3,490.
