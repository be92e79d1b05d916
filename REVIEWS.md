# Reviews

## 2027-01-08, after the Undo ticket

I tried the built page in Chromium, with a mouse, the keyboard and an emulated touch screen, at
widths from 390 to 1920.

- About 20,000 random steps over all eight lessons, against a separate model of the controls, the
  signal's path, bangs and Undo. They never disagreed, and nothing panicked. Those runs reached a
  lesson's later requests by skipping.
- Gig night to three stars with an odd patch and levels at the ends of their ranges, and the edges
  of "more", of the tolerance and of an agreed level.
- Undo's tip, double clicks, a held Enter, stars saved from two tabs, full storage, and 3,000 moves
  made and then taken back, at about 10 ms each.

I found no wrong level or verdict, and no lost stars. The three bugs below are all small.

### Bugs, worst first

1. **Two faders moved together become a move for every decibel.** On a touch screen, open Free play,
   put a finger on each of the faders of channels 3 and 4, and slide both down 10 dB in one stroke.
   - Right: two moves, since the ticket and README.md say that one sweep of a fader is one move.
     Neither sweep meets any trouble.
   - Seen: the debrief lists 20 moves, "Drums fader −10 → −11", "Keys fader −8 → −9", and so on in
     turn. Each is a step for Undo.
2. **At 1366 wide, Free play still drops onto a row of its own.** On a touch screen at 1366 by 768,
   open Free play and press Listen. It happens with no stars saved, and with all of them.
   - Right: all eight lessons on one row, as the ticket asks at that width.
   - Seen: once the button reads "Listening as Audience", Free play is on a second row, and the desk
     ends at 788, off the screen. With a mouse, or with Listen off, they fit.
3. **An old bang is announced again.** In Free play, press channel 2's 48V, and wait 12 seconds or
   press OK. Then press Debrief and Back to the desk, or open another lesson and come back.
   - Right: no notice, since nothing has banged, and README.md says that it goes after ten seconds.
   - Seen: "Bang for the audience, Mara and Theo! You switched 48V off with channel 2 open." pops up
     again, just as for a new bang.

### For the owner to decide

These all look deliberate, and each was seen on the page.

- **Undo can stop partway through one drag, even in a howl.** In More me, drag channel 1's gain from
  40 up to 60 and back to 40 without letting go. The debrief lists "+40 → +53" and "+53 → +40", and
  Undo takes the clean desk to 53, where it howls and distorts. A drag in one direction can split
  too. In Feedback, request 1, pull the voice's Aux 1 send from −6 to off, and Undo puts it at −39.
  README.md allows this, but the ticket and the Guide say that one sweep is one move.
- **Undo can take back more than the slip.** In More me, set the voice's Aux 3 send to −6 and have
  it accepted. Then knock that same knob to −3. The two count as one sweep, so Undo goes to −12.
- **Trying a mute on a mishap's distortion can cost the third star.** In Fuzz and hiss, request 3,
  lower Aux 2's master by 1 dB, mute the keys, unmute them, and then make the repair. The run has
  two stars, because Theo's other sounds were clean while the keys were muted. README.md has a rule
  for this, but just before it says that distortion from behind a mute costs nothing.
- **A run with a bang can leave three stars saved.** Have the last request of a perfect Fuzz and
  hiss accepted, press channel 2's 48V, undo it, ask again and finish. The debrief shows two stars,
  and three are saved.
- **A level on its gray mark can be refused.** In First sound, have Mara's voice accepted at −2. In
  request 4 its mark reaches up to 0, but at 0 she refuses because her wedge rings.
- **Listen plays a howl that isn't in that listener's speaker.** In Feedback, request 1, listen as
  Dev. His mix shows no fault, but Mara's howl is played at its full volume. A test expects this,
  though README.md says that each listener hears only their own speaker.
