# Reviews

## 2027-01-08, after the Undo ticket

I tried the built page in Chromium, with a mouse, the keyboard and an emulated touch screen, at
widths from 390 to 1920.

- About 20,000 random steps over all eight lessons, against a separate model of the controls, the
  signal's path, bangs and Undo. They never disagreed, and nothing panicked. Those runs reached a
  lesson's later requests by skipping.
- Gig night to three stars with an odd patch and levels at the ends of their ranges, and the edges
  of "more", of the tolerance and of an agreed level.
- Undo's tip, double clicks, a held Enter, stars saved from two tabs, full storage, and 3,000 moves
  made and then taken back, at about 10 ms each.

I found no wrong level or verdict, and no lost stars. The three bugs below are all small.

### Bugs, worst first

1. **Two faders moved together become a move for every decibel.** On a touch screen, open Free play,
   put a finger on each of the faders of channels 3 and 4, and slide both down 10 dB in one stroke.
   - Right: two moves, since the ticket and README.md say that one sweep of a fader is one move.
     Neither sweep meets any trouble.
   - Seen: the debrief lists 20 moves, "Drums fader −10 → −11", "Keys fader −8 → −9", and so on in
     turn. Each is a step for Undo.
2. **At 1366 wide, Free play still drops onto a row of its own.** On a touch screen at 1366 by 768,
   open Free play and press Listen. It happens with no stars saved, and with all of them.
   - Right: all eight lessons on one row, as the ticket asks at that width.
   - Seen: once the button reads "Listening as Audience", Free play is on a second row, and the desk
     ends at 788, off the screen. With a mouse, or with Listen off, they fit.
3. **An old bang is announced again.** In Free play, press channel 2's 48V, and wait 12 seconds or
   press OK. Then press Debrief and Back to the desk, or open another lesson and come back.
   - Right: no notice, since nothing has banged, and README.md says that it goes after ten seconds.
   - Seen: "Bang for the audience, Mara and Theo! You switched 48V off with channel 2 open." pops up
     again, just as for a new bang.

### For the owner to decide

These all look deliberate, and each was seen on the page.

- **Undo can stop partway through one drag, even in a howl.** In More me, drag channel 1's gain from
  40 up to 60 and back to 40 without letting go. The debrief lists "+40 → +53" and "+53 → +40", and
  Undo takes the clean desk to 53, where it howls and distorts. A drag in one direction can split
  too. In Feedback, request 1, pull the voice's Aux 1 send from −6 to off, and Undo puts it at −39.
  README.md allows this, but the ticket and the Guide say that one sweep is one move.
- **Undo can take back more than the slip.** In More me, set the voice's Aux 3 send to −6 and have
  it accepted. Then knock that same knob to −3. The two count as one sweep, so Undo goes to −12.
- **Trying a mute on a mishap's distortion can cost the third star.** In Fuzz and hiss, request 3,
  lower Aux 2's master by 1 dB, mute the keys, unmute them, and then make the repair. The run has
  two stars, because Theo's other sounds were clean while the keys were muted. README.md has a rule
  for this, but just before it says that distortion from behind a mute costs nothing.
- **A run with a bang can leave three stars saved.** Have the last request of a perfect Fuzz and
  hiss accepted, press channel 2's 48V, undo it, ask again and finish. The debrief shows two stars,
  and three are saved.
- **A level on its gray mark can be refused.** In First sound, have Mara's voice accepted at −2. In
  request 4 its mark reaches up to 0, but at 0 she refuses because her wedge rings.
- **Listen plays a howl that isn't in that listener's speaker.** In Feedback, request 1, listen as
  Dev. His mix shows no fault, but Mara's howl is played at its full volume. A test expects this,
  though README.md says that each listener hears only their own speaker.

## 2027-01-08, a second look

The code is as it was for the review above, so I tried the built page in Chromium where that one
didn't look.

- 120 whole runs of the six lessons and the drill, in which all 571 requests were met and none was
  skipped, with random answers and some odd patches. A separate model agreed with all 4,197 verdicts,
  each run's stars, and the levels in about 18,000 of the debrief's diagrams. It took the page's word
  for bangs. With the usual patch, the desk was never set up afresh in 55 runs, most of them drills.
- What Listen really puts out, measured at the end of its audio graph. A master at −6 is 6 dB
  quieter, a muted mix and the debrief are silent, and every gain at 60 stays under full scale.
- Two fingers on the stage, swipes on a phone, double clicks on the dialogs' buttons, the keyboard's
  focus, leaving and coming Back, damaged or blocked storage, small screens and high contrast.

I found no wrong level, verdict or panic. Touch and high contrast were both emulated.

### Bugs, worst first

1. **Two fingers on the stage move a cable that neither dragged, and it bangs.** On a touch screen at
   390 by 800 or 1024 by 768, open More me. Rest a finger on socket 1, and then another on socket 4.
   Let the first shift by one pixel, and lift both.
   - Right: no cable moves. Nothing was dragged anywhere, and nobody chose a socket for the drums.
   - Seen: "Drums plugged into 1", which pushes the voice out, and bangs and distorts in all four
     speakers. After Undo, an otherwise perfect run saves two stars. It's the same with the second
     finger on the Drums tag.
2. **With high contrast on, the faders and meters aren't drawn.** Turn on forced colors, as a Windows
   contrast theme does, and open Fuzz and hiss.
   - Right: the faders, the meters and the keys' clip lamp can be seen. The spec has the volunteer
     "watching meters throughout", and the Guide says that a red lamp lights.
   - Seen: each fader and meter is a bare number, with no track, bar or lamp. The mixes lose their
     bars and wanted ranges, except for the sound that's being followed, whose name and level can't
     be read. In a light theme, nor can the open lesson's name.

### For the owner to decide

- **A gain that's just right is blamed for a send that's too low.** In Fuzz and hiss, request 1, set
  the keys' gain to 16, their fader to −8, and their sends to −14, −5 and −11. Only the Aux 1 send is
  wrong, and at −9 the request is met. But the path and the debrief say "Unwanted change at Gain.
  It's 5 dB quieter, and nobody asked for that", though the request asked for that gain. This
  follows README.md's rule for blame, but it sends a learner back to the knob that they've just fixed.
- **Switching Post off is blamed on a fader that isn't in the path.** In More me, request 5, switch
  off Aux 3's Post, and follow the keys to Dev. It says "Unwanted change at Fader", over a stage
  that's labeled "No fader". The remark names neither Post nor the send.
- **On a phone, a swipe to scroll can cost the third star.** At 390 by 800 the page has to be
  scrolled, and knobs and faders cover about 30% of the desk. In More me, a swipe of 150 pixels up
  from channel 1's gain takes it to 60, where it howls. One from socket 3 unplugs the keys with a bang.
- **A double click on a socket leaves the cable in your hand.** Pick up a cable, and double-click an
  empty socket. It's plugged in and picked up again, so clicking another plug next pushes that one
  out. The prompt does show it.
- **At 320 wide, the desk doesn't fit.** Channel 5 hangs over its edge, and the page is 337 wide. It
  fits at 360, and the tickets ask only for 390.
