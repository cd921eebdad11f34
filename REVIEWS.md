# Reviews

## 2027-01-09, of c1b3ac8

A second look at the same code, where the review below didn't go. Its three bugs are still open. Here are three more, all of them presses that land on something that the player didn't aim at, and none in the music. Each was seen in the built page, in Chromium, and the phones were its emulation. Sizes are of the page, so 390 by 664 is about what a phone of 390 by 844 has left inside its browser's bars.

### 1. On a phone, Listen lies over the keys, and a double tap on it loses your song

**Input:** on a touch screen of 390 by 664, play E4, F4, G4 and A4. Open a friend's link `#major.ABCDEFG.7j6j5j` in a new tab, and close the first. Double-tap Listen, on "Someone has sent you a duet." Then open the page in a new tab.

**Right answer:** the friend's three notes play, and the new tab has your four, as after a single tap. README says that a link takes your song's place "only once you change something", and this player only asked to listen.

**What it did:** the second tap played the key C5, which is under Listen. That stopped the playback and added a fourth note to the friend's duet. The new tab had C5, B4, A4, C5, with Undo disabled, so your song is gone once the link's tab is closed.

- A double tap also plays a key at 393 by 659, 375 by 635 and 360 by 640. It doesn't at 390 by 844.
- One tap is enough if it comes just as the offer goes away by itself, after about ten seconds. At 412 by 700 that tap presses Clear, and an empty song is kept in place of yours.
- A double tap on Help's "Got it" adds D5 to the song, at the same four sizes.

### 2. A press on the wall, beside the column for C4 or D4, adds a note

**Input:** at 1366 by 768, play E4, F4, G4 and A4. Choose Ode to Joy, and stop it. Click the wall midway between the columns for C4 and D4, clear of the faint lines that run across it. Reload.

**Right answer:** Contra is asked about C4 or D4, or else nothing happens, as between any two of the columns from G2 to B3. The reload gives your four notes. README and Help say that pressing the wall sounds a note and asks about it, and neither says that it can change the song.

**What it did:** it added a 31st note to the tune. The reload gave that, with Undo disabled, so your song is gone for good.

- On your own four notes, finished, the same click adds C4 and turns Finish off. The line G3, F3, E3, C3 becomes C3, A2, G2, C3, E3, with two corners.
- There are two such strips, one on each side of C4's column, each about 3 pixels wide and as tall as the wall. Nothing marks them, since a barred column has no outline.
- It's easier to hit on a phone, where a column is only 13 pixels wide. At 390 by 844, I tapped every second pixel from the middle of B3's column to the far edge of D4's, with a fingertip of radius 12. Of 66 taps, 8 added a note.

### 3. On a phone, the tap that solves a puzzle also presses the score (small)

**Input:** on a touch screen of 844 by 340, which is a phone on its side, choose Corner Contra and "Wrong-footed". Scroll just far enough to show the keys, and tap A4, F4 and D4.

**Right answer:** Contra stays on the winning beat, and confesses that it breaks "Step back after a leap", as it does on a laptop. The brief says that when it's cornered it names the rule.

**What it did:** the page jumped down while the finger was on D4, and the same tap pressed beat 2 of the score. So beside "Solved in 3 notes." Contra is back on beat 2, isn't cornered, and says "You go up, so I go down to A2." "Trespass" and "Mind the gap" do the same, and all three do at four other sizes from 667 by 331 to 915 by 356. The result is still recorded.

Upright at 390 by 664, solving "The cellar door" with F4, G4 and A4 jumps the page 375 pixels, which puts Contra's confession wholly off the screen. Next puzzle leaves it there, so the next puzzle begins with Contra's speech out of sight.

### For the owner to decide

- **Left can leave a puzzle.** A click on Corner Contra leaves the focus on that tab. Up and Down then play the puzzle, but Left, which Help gives as "Look back a beat", goes to free play. The next Up adds a note to the song there, and if that's a tune, saves it over yours. The tests expect Left to change the tab.
- **Help lists shortcuts that some keyboards don't have.** On Dvorak `N` adds a note in place of clearing, and on AZERTY `M` adds one in place of muting. On a Russian layout the keys for `P` and `E` do nothing. README warns only of `E`, and Help of none.
- **Undo's limit of 1,000 steps counts each note.** After 1,500 notes it stops at the 500th, as README allows. So a long spell of playing on from a tune or a link puts your earlier song out of reach.

### What else I tried, and found right

- **Puzzles:** all eight, solved in par by their hints, with each confession read against the notes.
- **Storage:** blocked and full, where the page warns and plays on, and a record of puzzles that's cut short, where it starts the record again. It also plays with no Web Audio.
- **Addresses:** a link after `index.html` or a tracking query, and links with stray punctuation, bad percent signs, or their endings repeated or out of order. Only a query with a backslash in it went wrong: the link stayed in the address after a change, so a reload opened it again.
- **Controls:** keys while Share's dialog is open, a held Enter, and keys after the focused column or beat has gone. Double presses on Begin here, Let Contra choose, Undo, Redo and a stair. Ranking by touch, swipes from the rules, scales, tunes and wall, and forced colors.
- **Size:** a new note is drawn in about 0.06 seconds in a song of 10,000. A session of 1,500 notes, with its history, takes 10 MB.
- **Sound:** each channel by itself peaks at 0.71 of full scale or less, with ten keys at once or 30 notes a second. Ode to Joy keeps its rhythm to within 3 ms a note.

I didn't listen by ear, or try a real phone, a screen reader or another browser.

## 2027-01-09, of e620d17

Three bugs, all in the page and none in the music. Each was seen in the built page, in Chromium.

### 1. On a phone, scrolling from the keys adds a note, and can lose your song

The keys span the screen, so they're a likely place to start the scroll down to the score and the rules. Use a touch screen of 390 by 844 (mine was Chromium's emulation), and play E4, F4, G4 and A4. To "swipe", put a finger on a key and drag it 200 pixels up. Then do any one of these:

| Input | What it did, besides scrolling |
|-|-|
| Choose Ode to Joy, swipe from G4, and reload | The song is Ode to Joy with a 31st note, and Undo is disabled. Your four notes are gone for good |
| Close the tab, open a friend's link `#major.ABCDEFG.0j1j2j`, swipe from G4, close that, and open the page | The song is the friend's with G4 added. Yours is gone for good |
| Undo twice, and swipe from C5 | The song is E4, F4, C5, and Redo is disabled. G4 and A4 can't be brought back |
| Finish, and swipe from C5 | Finish goes off and C5 is added. The line G3, F3, E3, C3 becomes C3, A2, G2, C3, A2, with two corners |

**Right answer:** a swipe that scrolls the page leaves the song, Redo and the kept song alone, as one from the stairs or from the Finish button does. README says that a tune or a link takes your song's place "only once you change something", and that Redo lasts "until you make a new change". This player only scrolled.

### 2. An Undo or Redo that lands on a tune or a link saves it over your song

**Input:** play E4, F4, G4 and A4. Choose Ode to Joy, choose Twinkle, Twinkle, press Undo once, and reload.

**Right answer:** your four notes, which is what a reload gives without that Undo. "A tune or a friend's link takes its place only once you change something", and this player only listened to two tunes and went back to the first.

**What it did:** it gave Ode to Joy, with Undo disabled. Your song is gone for good, with no warning. The same happens if you open a friend's link, press Undo and then Redo, close the tab and open the page again.

losing.tests expects this, since it counts whatever Undo or Redo lands on as the player's own work. If the owner wants that, README has to say so.

### 3. Listen plays a puzzle in place of the friend's duet (small)

**Input:** open `#major.ABCDEFG.7j6j5j`, choose Corner Contra, and press Listen on "Someone has sent you a duet.", which is still showing.

**Right answer:** the duet that was sent (C5, B4, A4), or else no such offer during a puzzle.

**What it did:** it played the puzzle's one chord, E4 over C3, and the offer went away.

### For the owner to decide

These look deliberate, and README gives most of them, but each could hurt a player. I tried them all.

- **Only one song is kept, and Undo ends at a reload.** Hearing a tune finished or in Minor counts as a change, so after a reload your own song is gone. So it is after a stray `N` (Clear), or if you clear a second tab and then close both. Nothing warns of it.
- **A reload doesn't always give back "the same duet that I had",** as the ticket asks. Just after choosing a tune, it gives your own last song. Mending this one the simple way would make bug 2 the rule.
- **A barred opening isn't sung,** though the ticket says that Contra sings the opening. The brief's rule wins, and Contra says why.
- **A link that's cut short after a whole note opens as a shorter song,** with no warning. `#minor.ABCDEFG.2j3j4j` is one, cut from `#minor.ABCDEFG.2j3j4j5j.opening-h.finished`.
- **A reload ends an unsolved puzzle,** and returns to free play.

### What else I tried, and found right

- **The proved rules, in the built page.** I wrote a model from README, and compared it on 400 random links, with every scale, shuffled and switched rules, legal and barred openings, and Finish on and off. Every reply, corner and faint note matched. So did the wall's legal notes at up to three beats of each, and the 106 reasons of hindsight at those beats.
- **Saved work:** links with Back and Forward, a damaged link, two tabs solving different puzzles, and Undo and Redo across a puzzle's solution.
- **Controls:** the keys after a click on each kind of control, with Help open, as capitals, and while a rule is lifted by the keyboard. Double clicks and double taps on a tune, a puzzle, Try again and Next puzzle.
- **Size:** songs of 30 to 12,000 notes fit eight windows from 1150 by 768 up. Planning a finished song again took 0.3 seconds at 1,200 notes, and 1.6 at 12,000.
- **Sound:** 60 notes, as little as 10 ms apart, peak at 0.67 of full scale with the two channels mixed.

I didn't listen by ear, or try a real phone, a screen reader or another browser.
