# Reviews

## 2027-01-09, of e620d17

Three bugs, all in the page and none in the music. Each was seen in the built page, in Chromium.

### 1. On a phone, scrolling from the keys adds a note, and can lose your song

The keys span the screen, so they're a likely place to start the scroll down to the score and the rules. Use a touch screen of 390 by 844 (mine was Chromium's emulation), and play E4, F4, G4 and A4. To "swipe", put a finger on a key and drag it 200 pixels up. Then do any one of these:

| Input | What it did, besides scrolling |
|-|-|
| Choose Ode to Joy, swipe from G4, and reload | The song is Ode to Joy with a 31st note, and Undo is disabled. Your four notes are gone for good |
| Close the tab, open a friend's link `#major.ABCDEFG.0j1j2j`, swipe from G4, close that, and open the page | The song is the friend's with G4 added. Yours is gone for good |
| Undo twice, and swipe from C5 | The song is E4, F4, C5, and Redo is disabled. G4 and A4 can't be brought back |
| Finish, and swipe from C5 | Finish goes off and C5 is added. The line G3, F3, E3, C3 becomes C3, A2, G2, C3, A2, with two corners |

**Right answer:** a swipe that scrolls the page leaves the song, Redo and the kept song alone, as one from the stairs or from the Finish button does. README says that a tune or a link takes your song's place "only once you change something", and that Redo lasts "until you make a new change". This player only scrolled.

### 2. An Undo or Redo that lands on a tune or a link saves it over your song

**Input:** play E4, F4, G4 and A4. Choose Ode to Joy, choose Twinkle, Twinkle, press Undo once, and reload.

**Right answer:** your four notes, which is what a reload gives without that Undo. "A tune or a friend's link takes its place only once you change something", and this player only listened to two tunes and went back to the first.

**What it did:** it gave Ode to Joy, with Undo disabled. Your song is gone for good, with no warning. The same happens if you open a friend's link, press Undo and then Redo, close the tab and open the page again.

losing.tests expects this, since it counts whatever Undo or Redo lands on as the player's own work. If the owner wants that, README has to say so.

### 3. Listen plays a puzzle in place of the friend's duet (small)

**Input:** open `#major.ABCDEFG.7j6j5j`, choose Corner Contra, and press Listen on "Someone has sent you a duet.", which is still showing.

**Right answer:** the duet that was sent (C5, B4, A4), or else no such offer during a puzzle.

**What it did:** it played the puzzle's one chord, E4 over C3, and the offer went away.

### For the owner to decide

These look deliberate, and README gives most of them, but each could hurt a player. I tried them all.

- **Only one song is kept, and Undo ends at a reload.** Hearing a tune finished or in Minor counts as a change, so after a reload your own song is gone. So it is after a stray `N` (Clear), or if you clear a second tab and then close both. Nothing warns of it.
- **A reload doesn't always give back "the same duet that I had",** as the ticket asks. Just after choosing a tune, it gives your own last song. Mending this one the simple way would make bug 2 the rule.
- **A barred opening isn't sung,** though the ticket says that Contra sings the opening. The brief's rule wins, and Contra says why.
- **A link that's cut short after a whole note opens as a shorter song,** with no warning. `#minor.ABCDEFG.2j3j4j` is one, cut from `#minor.ABCDEFG.2j3j4j5j.opening-h.finished`.
- **A reload ends an unsolved puzzle,** and returns to free play.

### What else I tried, and found right

- **The proved rules, in the built page.** I wrote a model from README, and compared it on 400 random links, with every scale, shuffled and switched rules, legal and barred openings, and Finish on and off. Every reply, corner and faint note matched. So did the wall's legal notes at up to three beats of each, and the 106 reasons of hindsight at those beats.
- **Saved work:** links with Back and Forward, a damaged link, two tabs solving different puzzles, and Undo and Redo across a puzzle's solution.
- **Controls:** the keys after a click on each kind of control, with Help open, as capitals, and while a rule is lifted by the keyboard. Double clicks and double taps on a tune, a puzzle, Try again and Next puzzle.
- **Size:** songs of 30 to 12,000 notes fit eight windows from 1150 by 768 up. Planning a finished song again took 0.3 seconds at 1,200 notes, and 1.6 at 12,000.
- **Sound:** 60 notes, as little as 10 ms apart, peak at 0.67 of full scale with the two channels mixed.

I didn't listen by ear, or try a real phone, a screen reader or another browser.
