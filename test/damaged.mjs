#!/usr/bin/env node
// Opens files that begin as recordings do, and turn out not to play.
import assert from "node:assert/strict";
import { withTab } from "./support/chromium.mjs";
import { codingSteps, through, video } from "./support/coding.mjs";
import { damagedSound, damagedVideo, silence } from "./support/recordings.mjs";

// The browser reports no error for the last two, which just end as soon as they're played.
const damaged = [damagedVideo(20), damagedVideo(41), silence(0), damagedSound(41)];

await withTab(async (tab, folder) => {
  const { texts, newSession, open, refuse, reload, play, isWarned } = codingSteps(tab, folder);
  const known = async () => [(await texts(".stopwatch p"))[0].match(/“(.*)”/)?.[1], ...(await texts(".total"))];

  // Whatever the session had, it has just that afterwards, and its own file isn't questioned.
  const wrong = [];
  for (const hasOwn of [false, true]) {
    for (const isTapped of [false, true]) {
      await newSession();
      if (hasOwn) await open("right.wav", silence(40));
      if (isTapped) for (const label of ["Forward 5 seconds", "Reflection"]) await tab.click(label);
      for (const file of damaged) await refuse("role play.webm", file);
      await reload();
      const found = [...(await known()), await open("right.wav", silence(40)).then(isWarned)];
      const expected = hasOwn ? ["right.wav", "/ 0:40", false] : [undefined, false];
      if (`${found}` !== `${expected}`) wrong.push(`own: ${hasOwn}, tapped: ${isTapped}, ${found}`);
    }
  }

  assert.deepEqual(wrong, []);

  // A recording that's only very short isn't taken for an empty one.
  await newSession();
  await open("short.wav", silence(1));
  assert.deepEqual(await play(), through(0, 1));
  assert.deepEqual(await texts(".toast"), []);

  // The clock stays where it was, even if that's past the file's end.
  await newSession();
  for (const label of ["Forward 5 seconds", "Reflection", "Forward 5 seconds"]) await tab.click(label);
  await refuse("role play.webm", damagedVideo(2));
  assert.deepEqual(await texts(".clock, .taps button.link"), ["0:10", "0:05.0"]);

  // A file that breaks off after a tap was made for it is still the session's.
  await newSession();
  await open("false start.wav", silence(10));
  await open("take.wav", silence(40));
  for (const label of ["Forward 5 seconds", "Reflection"]) await tab.click(label);
  await tab.run(`${video}.dispatchEvent(new Event("error"))`);
  await tab.until(`document.querySelector(".stopwatch")`);
  assert.deepEqual(await known(), ["take.wav", "/ 0:40"]);
});
