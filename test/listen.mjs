#!/usr/bin/env node
// Listens to the built page in Chromium, since a page test can't hear the audio thread.
import assert from "node:assert/strict";
import { readFile } from "node:fs/promises";
import { setTimeout as sleep } from "node:timers/promises";
import { withPage } from "./support/chromium.mjs";

const names = ["C", "D♭", "D", "E♭", "E", "F", "G♭", "G", "A♭", "A", "B♭", "B"];

function amountOf(note, samples, rate) {
  const step = (2 * Math.PI * 440 * 2 ** ((note - 69) / 12)) / rate;
  const real = samples.reduce((sum, sample, i) => sum + sample * Math.cos(step * i), 0);
  const imaginary = samples.reduce((sum, sample, i) => sum + sample * Math.sin(step * i), 0);
  return Math.hypot(real, imaginary);
}

// A sound's level, and the notes from C2 to E7 with the strongest first.
function analyze({ samples, rate }) {
  const notes = Array.from({ length: 65 }, (_, i) => 36 + i)
    .map((note) => ({ note, amount: amountOf(note, samples, rate) }))
    .sort((a, b) => b.amount - a.amount)
    .map(({ note }) => names[note % 12] + (Math.floor(note / 12) - 1));
  return { level: Math.hypot(...samples) / Math.sqrt(samples.length), notes };
}

const isOff = (sound) => sound === null;
const isSilent = (sound) => sound?.level < 0.0001;
const isSurf = (sound) => sound?.level > 0.001 && sound.level < 0.02;
const isChord = (chord, leastLevel = 0.05) => (sound) =>
  sound?.level > leastLevel &&
  sound.notes.slice(0, chord.length).every((note) => chord.includes(note));

const prelude = await readFile(new URL("support/listener.js", import.meta.url), "utf8");
await withPage(process.env.SITE, prelude, async (evaluate) => {
  const call = (name) => (...args) => evaluate(`listener.${name}(...${JSON.stringify(args)})`);
  const [pass, click, press, set, record] = ["pass", "click", "press", "set", "record"].map(call);

  async function chordShown() {
    const chord = [...new Set(await evaluate("listener.notesShown()"))].sort();
    assert.ok(chord.length >= 2, `the cliff should show a chord, and shows [${chord}]`);
    return chord;
  }

  // Stops a second after every voice has begun to hoot, or to breathe.
  async function passUntilAll(manner) {
    for (const isWanted of [false, true]) {
      const areAll = async () => (await evaluate("listener.mannersShown()")).every((it) => it === manner);
      while ((await areAll()) !== isWanted) await pass(100);
    }
    await pass(1000);
  }

  // The sound has to stay right for half a second, so that it can't just be passing through.
  async function expectSound(title, isRight) {
    const deadline = performance.now() + 30_000;
    for (let streak = 0; streak < 6; await sleep(100)) {
      const recording = await record();
      const sound = recording && analyze(recording);
      streak = isRight(sound) ? streak + 1 : 0;
      const heard = sound ? `${sound.notes.slice(0, 5)} at level ${sound.level}` : "no audio";
      assert.ok(performance.now() < deadline, `not so: ${title}. Heard ${heard}.`);
    }
    console.log(`ok: ${title}`);
  }

  await pass(400);
  const first = await chordShown();
  await expectSound("nothing plays before Listen", isOff);
  await click("Listen");
  await expectSound("the notes on the cliff are the ones that are heard", isChord(first));

  await click("Small speaker");
  const raised = first.map((note) => note.replace(/\d/, (octave) => Number(octave) + 1));
  await expectSound(`Small speaker raises all of ${first} by an octave`, isChord(raised));
  await click("Small speaker");

  await pass(13_000);
  const later = await chordShown();
  assert.notDeepEqual(later, first);
  await expectSound("the chord follows the water", isChord(later));

  await set("Tuning", "dusk");
  await pass(100);
  const retuned = await chordShown();
  assert.notDeepEqual(retuned, later);
  await expectSound("the chord follows the tuning", isChord(retuned));

  // The slider starts at 90, and the level goes with its square.
  const { level } = analyze(await record());
  for (const [volume, ratio] of [[45, 0.25], [100, 1.23]]) {
    await set("Volume", volume);
    await expectSound(
      `volume ${volume} has ${ratio} times the first level`,
      (sound) => Math.abs(sound?.level / level / ratio - 1) < 0.1,
    );
  }

  await set("Volume", 0);
  await expectSound("volume 0 is silent", isSilent);
  await set("Volume", 90);

  await click("Mute");
  await expectSound("Mute stops the audio", isOff);
  await click("Listen");
  await expectSound("Listen brings the chord back", isChord(retuned));

  for (const swell of [1, 2, 3]) await set(`Swell ${swell} height`, 0);
  await press("Tide height", "ArrowDown"); // This holds the tide.
  await pass(3000);
  await expectSound("still water is silent, with Listen on", isSilent);

  await set("Coast", "bare");
  await pass(500);
  await expectSound("a bare cliff has only a quiet surf", isSurf);

  // The water is on its way to being held still when the frames stop.
  await set("Coast", "gannet_head");
  await pass(100);
  await press("Tide height", "ArrowUp");
  await pass(100);
  await expectSound("the tide alone plays a chord", isChord(await chordShown()));
  await evaluate("listener.stopDrawing()");
  await expectSound("the chord doesn't hang on when the browser stops drawing", isSilent);

  // Gannet Head's deep voices, on a small swell at 3.2 m.
  await evaluate("listener.startDrawing()");
  await click("Let the tide run");
  await set("Tuning", "fair");
  await set("Low water", 320);

  // One move only takes a thumb halfway to the other.
  for (let high = 840; high >= 320; high -= 10) await set("High water", high);
  await set("Swell 1 period", 80);
  await set("Swell 1 height", 20);
  await pass(3000);
  assert.equal(await evaluate(`document.querySelector("#tide-now").textContent`), "Tide standing at 3.2 m");

  // So small a swell hoots softly. A breath is noise, so only its strongest note can be told.
  const manners = {
    Hooting: (chord) => isChord(chord, 0.03),
    Breathing: (chord) => (sound) => sound?.level > 0.005 && chord.includes(sound.notes[0]),
  };
  for (const [manner, isHeard] of Object.entries(manners)) {
    await passUntilAll(manner);
    for (const chord of [["E3", "G3", "A3"], ["E2", "G2", "A2"]]) {
      await click("Small speaker");
      await expectSound(`Small speaker switches ${manner.toLowerCase()} to ${chord}`, isHeard(chord));
    }
  }
});
