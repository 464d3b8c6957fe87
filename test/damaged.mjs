#!/usr/bin/env node
// Opens files that begin as recordings do, and turn out not to play.
import assert from "node:assert/strict";
import { withTab } from "./support/chromium.mjs";
import { codingSteps } from "./support/coding.mjs";
import { damagedVideo, silence } from "./support/silence.mjs";

await withTab(async (tab, folder) => {
  const { texts, newSession, open, refuse, reload, isWarned } = codingSteps(tab, folder);
  const known = async () => [(await texts(".stopwatch p"))[0].match(/“(.*)”/)?.[1], ...(await texts(".total"))];

  // Whatever the session had, it has just that afterwards, and its own file isn't questioned.
  const wrong = [];
  for (const hasOwn of [false, true]) {
    for (const isTapped of [false, true]) {
      await newSession();
      if (hasOwn) await open("right.wav", silence(40));
      if (isTapped) for (const label of ["Forward 5 seconds", "Reflection"]) await tab.click(label);
      for (const file of [damagedVideo(20), damagedVideo(41)]) await refuse("role play.webm", file);
      await reload();
      const found = [...(await known()), await open("right.wav", silence(40)).then(isWarned)];
      const expected = hasOwn ? ["right.wav", "/ 0:40", false] : [undefined, false];
      if (`${found}` !== `${expected}`) wrong.push(`own: ${hasOwn}, tapped: ${isTapped}, ${found}`);
    }
  }

  assert.deepEqual(wrong, []);
});
