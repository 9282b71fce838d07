# Reviews

## 2027-01-08, at 2250918

There are three small bugs. None breaks one of the brief's three rules.

### What I tried

I used the released page in headless Chromium, with real pointer and key input and its real sound.

- 150 random cliffs with forked vents and sluices, at random calm heights and tunings, with Small speaker on and off. The pocket counts and the 217 awake voices' letters, notes, volumes and vent lengths all matched a separate model, and none sounded.
- Sound through quick presses of Mute, the switch from a second tab, and carving and Undo over still water.
- Broken and odd links, full storage, two tabs, Back with and without the browser's cache, the tide's thumbs at their ends, keys during the Remove question, and windows from 320 px wide.
- Cliffs with up to 312 voices.

### Bugs, worst first

**1. Removing a flat swell makes the sea leap, and its voices blast.**
- Input: on Gannet Head, flatten every swell and stand the tide at 6.0 m. Set swell 2 to 2.0 m every 16 s. Wait a few seconds, and press **Remove swell 1**, which is still flat.
- Right: the water goes on as it was. A flat swell adds nothing to it, and the other swells haven't been changed.
- Seen: the falling water leapt from 5.1 m to 6.7 m in 0.16 s. Voices 3, 4 and 5 went from breathing to hooting at almost full strength, and voice 3 ran from A2 up to A4. The size depends on the moment: two more tries gave 0.2 m and 0.6 m.

**2. Undo forgets all but the last 200 steps, so work that was started over can be lost.**
- Input: carve a cave and press **Start this coast over**. On swell 1's period, press Right 100 times and Left 100 times. Then Undo until it's disabled.
- Right: the cave comes back. README.md says that Undo takes starting over back, and that its history lasts until you change coasts or reload, or another tab changes the coast. It gives no other limit.
- Seen: Undo stopped after 200 steps with no message, and the cave was gone for good. Each arrow key on a slider is a step, so tuning by keyboard soon uses them up.

**3. Over still water, a lit bar and the table give different notes for one voice.**
- Input: Gannet Head in Fair, Small speaker off, with every swell flat and the tide standing at 7.0 m.
- Right: the lit bars of voices 3 and 5 say E5 and C3, as the table does. README.md says that "lit bars give the notes of the moment", and the ticket's case 5 reads them over calm water.
- Seen: they say A5 and D3. With a 0.1 m swell, voice 3's bar changes to E5. At 7.4 m its bar says A5 and the table says E6.

### For the owner to decide

1. **Small speaker takes the tune out of C3 to B3.** This is README.md's open question. On Three Sisters, voice 1's run of A2 C3 D3 E3 G3 A3 becomes one A3. The ticket only asked to move the notes under C3.
2. **With Small speaker on, a voice can dip just under C3.** One that slides from D3 to join another on C3 (131 Hz) fell to 125 Hz for about 50 ms, in a test of the synthesizer alone. It's the bend that README.md describes, but the ticket says that no voice sounds below C3.
3. **The tools' keys go to a menu that has the focus.** Choose a tuning and press F for Fill: the tool stays, and the coast is retuned to Fog and saved. After choosing a coast, S opens "Shared with you" if there is one, and a change of coast ends Undo's history.
4. **Starting over is final once you change coasts,** with no warning. README.md says so.
5. **Two tabs that save at the same instant lose a change,** even on different coasts. It happened in 11 of 20 tries, and in none when they were 50 ms apart. README.md says so, and a hand is unlikely to do it.
6. **A crowded chart can't be read.** In a window 1280 px wide, the bars have no notes with 12 voices. With 25, the columns have no numbers or letters either, though README.md says that a bay's letter is there. The table still has them.
7. **The worst cliff that I built took 4 s to open, and 4 s for one dab of Fill.** It's a mesh of vents round hundreds of one-cell caves, with one way out. Nobody is likely to carve it, but a link can hold it.
