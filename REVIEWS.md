# Reviews

## 2027-01-08, at 2250918

There are three small bugs. None breaks one of the brief's three rules.

### What I tried

I used the released page in headless Chromium, with real pointer and key input and its real sound.

- 150 random cliffs with forked vents and sluices, at random calm heights and tunings, with Small speaker on and off. The pocket counts and the 217 awake voices' letters, notes, volumes and vent lengths all matched a separate model, and none sounded.
- Sound through quick presses of Mute, the switch from a second tab, and carving and Undo over still water.
- Broken and odd links, full storage, two tabs, Back with and without the browser's cache, the tide's thumbs at their ends, keys during the Remove question, and windows from 320 px wide.
- Cliffs with up to 312 voices.

### Bugs, worst first

**1. Removing a flat swell makes the sea leap, and its voices blast.**
- Input: on Gannet Head, flatten every swell and stand the tide at 6.0 m. Set swell 2 to 2.0 m every 16 s. Wait a few seconds, and press **Remove swell 1**, which is still flat.
- Right: the water goes on as it was. A flat swell adds nothing to it, and the other swells haven't been changed.
- Seen: the falling water leapt from 5.1 m to 6.7 m in 0.16 s. Voices 3, 4 and 5 went from breathing to hooting at almost full strength, and voice 3 ran from A2 up to A4. The size depends on the moment: two more tries gave 0.2 m and 0.6 m.

**2. Undo forgets all but the last 200 steps, so work that was started over can be lost.**
- Input: carve a cave and press **Start this coast over**. On swell 1's period, press Right 100 times and Left 100 times. Then Undo until it's disabled.
- Right: the cave comes back. README.md says that Undo takes starting over back, and that its history lasts until you change coasts or reload, or another tab changes the coast. It gives no other limit.
- Seen: Undo stopped after 200 steps with no message, and the cave was gone for good. Each arrow key on a slider is a step, so tuning by keyboard soon uses them up.

**3. Over still water, a lit bar and the table give different notes for one voice.**
- Input: Gannet Head in Fair, Small speaker off, with every swell flat and the tide standing at 7.0 m.
- Right: the lit bars of voices 3 and 5 say E5 and C3, as the table does. README.md says that "lit bars give the notes of the moment", and the ticket's case 5 reads them over calm water.
- Seen: they say A5 and D3. With a 0.1 m swell, voice 3's bar changes to E5. At 7.4 m its bar says A5 and the table says E6.

### For the owner to decide

1. **Small speaker takes the tune out of C3 to B3.** This is README.md's open question. On Three Sisters, voice 1's run of A2 C3 D3 E3 G3 A3 becomes one A3. The ticket only asked to move the notes under C3.
2. **With Small speaker on, a voice can dip just under C3.** One that slides from D3 to join another on C3 (131 Hz) fell to 125 Hz for about 50 ms, in a test of the synthesizer alone. It's the bend that README.md describes, but the ticket says that no voice sounds below C3.
3. **The tools' keys go to a menu that has the focus.** Choose a tuning and press F for Fill: the tool stays, and the coast is retuned to Fog and saved. After choosing a coast, S opens "Shared with you" if there is one, and a change of coast ends Undo's history.
4. **Starting over is final once you change coasts,** with no warning. README.md says so.
5. **Two tabs that save at the same instant lose a change,** even on different coasts. It happened in 11 of 20 tries, and in none when they were 50 ms apart. README.md says so, and a hand is unlikely to do it.
6. **A crowded chart can't be read.** In a window 1280 px wide, the bars have no notes with 12 voices. With 25, the columns have no numbers or letters either, though README.md says that a bay's letter is there. The table still has them.
7. **The worst cliff that I built took 4 s to open, and 4 s for one dab of Fill.** It's a mesh of vents round hundreds of one-cell caves, with one way out. Nobody is likely to carve it, but a link can hold it.

## 2027-01-08, second review, at e743450

There are six more bugs, all small. The first two can lose work. None breaks one of the brief's three rules. The program hasn't changed since the review above, so its bugs stand too.

### What I tried

That review mostly used calm water and a mouse, so I looked at moving water, touch and long use. I used the released page in headless Chromium, whose emulation stood in for a phone. I measured the sound, and didn't hear it. I found nothing wrong in these:

- 40 coasts with random swells, tides and letters' settings, for 30 s each. The sea and the bays kept within 1 mm of a separate model. No voice hooted over falling water, and each sounding voice had one note on the cliff, the chart and the table.
- The same 12,000 frames in the page from before Small speaker (5c8bb8e), which README.md says that no test compares. With the switch off, every note, hoot, breath and strength was the same.
- 2,800 random drags, presses and keys, some in the middle of a drag, with a reload after every 40. There was no error, and each reload gave back the coast that had been showing.
- Eight minutes of listening, seven of them in a hidden tab. The sound went on, and memory didn't grow.
- Blocked storage, plain http, a sound file that fails to load and then loads, and sample rates from 8 to 192 kHz.
- Double clicks on the Remove buttons, a pinch on the cliff, changing coast from the table's second page, and the hints on Bare cliff.

### Bugs, worst first

**1. On a phone, scrolling past the sea's cards changes the coast, and saves it.**
- Input: Gannet Head, on a touch screen 390 px wide. Put a finger near the right end of swell 2's **Every** slider, and swipe straight up to scroll.
- Right: the page scrolls, and the swell stays at 4.3 s. The listener only meant to scroll, and a scroll that begins on the chart does have its change taken back.
- Seen: the page scrolled, and the swell became 14.3 s with no message. After a reload it was still 14.3 s, with nothing to undo. A swell's height, both of the tide's thumbs and its period did the same. Sliders cover 27% of the cards. A plain slider in Chromium also jumps like this, and d934947 chose to save a canceled touch.

**2. Undo in the middle of a slider's drag throws away the step before it, for good.**
- Input: on Gannet Head, cut a vent from the hatched pocket to the sky, which makes six voices. Drag swell 1's height to 1.9 m, and press Ctrl+Z with the button still down. Move the mouse one pixel, and let go.
- Right: the drag is dropped and the vent stays, as when Undo comes in the middle of a stroke on the cliff. At the least, Redo brings the vent back.
- Seen: the vent went, and the swell ended at 1.9 m after all. Redo was disabled, and no Undo or Redo got back to six voices.

**3. On a phone, scrolling past the chart makes the sea lurch and hoot.**
- Input: Gannet Head, 390 px wide, with every swell flat, the tide standing at 3.0 m, and Listen on. Swipe up from the middle of the chart to scroll.
- Right: the page scrolls, and the water stays still and silent.
- Seen: the water shot up to 4.6 m and fell back, and the page went from silence to as loud as its ordinary playing. If the finger rested for 0.2 s first, it reached 6.3 m. The tide did end where it began.

**4. One forked crack can be two voices.**
- Input: a crack that runs up a chamber's wall, and comes out both on the cliff's face and at the top. Open the link below, and then stand the tide at 8.0 m.
- Right: one voice. README.md says "A crack that forks is one voice", and the owner confirmed that in the ticket at 8f52e2b.
- Seen: two voices, each with its own number, color and column. Voice 1 is awake up to 6.5 m, while voice 2 is "Using another vent", though there's no other. From there voice 2 is awake, and voice 1 is "Drowned". README.md also says that there's a voice for each mouth, so the two sentences disagree here.

      #fair.500-500-120.0-60_0-43.4o60r8o56r10o54r11o53r31o33r31o33r31o33r11o9r6o38r11o9r6o38r11o9r6o38r11o9r6o38r11o9r6o38r12o8v6o38r12o7r1v6o38r12o7r1v6o38r12o7r1v6o38r12o7r1v6o38r12o7r1v6o38r12o7r1v6o38r13o6r1v44r13o6r1v44r13o6r1v44r13o6r1v44r13o6r1v44r14o5r1v44r14o5r1v44r15o4r1v44r17o2r1v44r28o33r40o15r396o

**5. Near the turn of a slow tide, the table and the notes on the cliff flicker.**
- Input: Gannet Head with every swell flat, and a tide of 5.9 to 6.1 m every 10 min. Hold it at 6.1 m on the chart, and press **Let the tide run**.
- Right: the voices breathe steadily as the tide falls, or rest once at the turn.
- Seen: they went on and off 161 times in 5 s. With a tide of 5.5 to 6.5 m, from its high water, it was 31 times in 1 s.

**6. Two voices that share a vent have one label on top of the other.**
- Input: dig two chambers of different sizes off one tunnel, with a wall one cell thick between them. Cut a vent from the top of that wall to the sky.
- Right: both voices' numbers and notes can be read, as they can elsewhere with up to 24 voices.
- Seen: the table had voice 1 on G3 and voice 2 on C3. The cliff showed only a 2, with the two notes printed over each other.

### For the owner to decide

1. **A saved coast can come back with a different sea.** How the swells line up depends on when their sliders were moved, and that isn't saved or in a link. On Giant's Stairs, make swell 2 the same as swell 1 (2.0 m every 6.0 s), and hold the tide at 6.0 m. When I moved the period 6 s after opening the coast, the swells canceled, and the water moved 2 cm. After 3 s it moved 2.8 m. After a reload it moved 4.0 m, and seven voices sounded where four had.
2. **On a phone that's on its side, a swipe to scroll carves.** At 844 × 390 the cliff is taller than the screen, with 18 px free at each edge, and the tools are below it. My swipe toward them didn't scroll, and dug a cave, which was saved.
3. **A phone can be left silent with no volume slider.** Turn the volume to 0 with the phone on its side, and then hold it upright. The slider is hidden, and the page plays nothing although Listen is on.
