#!/usr/bin/env node
// Replays moments from a real file that's too short for some of them, and listens to what's played.
import assert from "node:assert/strict";
import { setTimeout as sleep } from "node:timers/promises";
import { withTab } from "./support/chromium.mjs";
import { codingSteps, isStopped, video } from "./support/coding.mjs";
import { silence } from "./support/recordings.mjs";
import { writeSession } from "./support/session_files.mjs";

const isPastTheEnd = `document.querySelector("dialog").textContent.includes("recording ends before this moment")`;

// Notes each second that the file plays at. It's hurried along, to keep the script short.
const listen = `window.heard = [], setInterval(() => {
  const media = ${video};
  if (!media || media.paused || media.seeking || media.readyState < 2) return;
  media.playbackRate = 4;
  heard.push(media.currentTime);
}, 5)`;

await withTab(async (tab, folder) => {
  const { open } = codingSteps(tab, folder);
  const openRecording = async (seconds) => {
    await open(`${seconds}.wav`, silence(seconds));
    await tab.until(`${video}.duration === ${seconds}`);
  };

  // Ann and Bo disagree at each of these seconds.
  const openSession = (id, seconds) => {
    const observer = (name, code) => ({ name, taps: seconds.map((second) => ({ at: second * 1000, code })) });
    const observers = [observer("Ann", "reflection"), observer("Bo", "advice")];
    return tab.chooseFile(writeSession(folder, { id, title: id, observers }));
  };

  // Gives the seconds at which the file played after this step, until it stopped.
  const heardAfter = async (step) => {
    await tab.run(`heard.length = 0`);
    await step();
    await sleep(300);
    await tab.until(isStopped);
    return tab.run(`heard`);
  };

  // A busy machine may miss a little at either end.
  const assertPlayed = (heard, from, to) => {
    const [first, last] = [Math.min(...heard), Math.max(...heard)];
    assert.ok(from <= first && first < from + 2 && to - 2 < last && last <= to, `played ${first} to ${last}`);
  };

  await openSession("week-1", [25, 60]);
  await tab.click("Code as Ann");
  await tab.run(listen);
  await openRecording(20);
  await tab.click("Use it anyway");
  await tab.click("Compare");

  // The file has only a part of the moment at 0:25, and none of the one at 1:00.
  assertPlayed(await heardAfter(() => tab.click("Watch together")), 13, 20);
  assertPlayed(await heardAfter(() => tab.click("Play")), 13, 20);
  assert.equal(await tab.run(isPastTheEnd), false);
  assert.deepEqual(await heardAfter(() => tab.click("Next")), []);
  assert.equal(await tab.run(isPastTheEnd), true);

  await tab.run(`document.querySelector("textarea").focus()`);
  await tab.send("Input.insertText", { text: "Find the whole file." });
  await tab.run(`document.querySelector("dialog [type=checkbox]").click()`);
  await tab.click("Close");
  await tab.until(`document.querySelector(".talked-over .written")?.textContent === "Find the whole file."`);

  // Wherever a moment lies, and whatever is done to the player, only its own clip is heard. This
  // file is never accepted, so the session doesn't know its length.
  const clips = { 14: [2, 15.5], 28: [16, 29.5], 32: [20, 33.5], 60: [48, 61.5] };
  await tab.click("All sessions");
  await tab.until(`document.querySelector(".sessions")`);
  await openSession("week-2", Object.keys(clips).map(Number));
  await tab.click("Code as Ann");
  await openRecording(20);
  await tab.click("Compare");

  const press = (selector) => tab.run(`document.querySelector(${JSON.stringify(selector)})?.click()`);
  const rewindFromOutside = () => tab.run(`${video}.currentTime = 0`).then(() => sleep(200));
  const ways = {
    "Play at the end": async () => {
      for (let skips = 0; skips < 3; skips++) await press(`[aria-label="Forward 5 seconds"]`);
      await sleep(200);
      await press(".play");
    },
    "Play after a rewind from outside": () => rewindFromOutside().then(() => press(".play")),
    "a rewind from outside while playing": () => press(".play").then(rewindFromOutside),
  };
  const strayed = [];
  for (const [second, [from, to]] of Object.entries(clips)) {
    const watch = () => tab.click(second === "14" ? "Watch together" : "Next");
    for (const [way, step] of Object.entries({ arriving: watch, ...ways })) {
      const heard = await heardAfter(step);

      // The page looks at the time now and then, so a hurried file runs on a little.
      if (heard.some((at) => at < from || at > to + 2 || from >= 20)) strayed.push(`${second}: ${way}`);
      if (from < 20 && way.startsWith("Play") && heard.length === 0) strayed.push(`${second}: ${way} is silent`);
    }
  }

  assert.deepEqual(strayed, []);

  // A longer file has the last moment, and a shorter one takes it away again.
  await openRecording(52);
  assert.equal(await tab.run(isPastTheEnd), false);
  assertPlayed(await heardAfter(() => tab.click("Play")), 48, 52);
  assert.deepEqual(await heardAfter(() => openRecording(20)), []);
  assert.equal(await tab.run(isPastTheEnd), true);
  assert.deepEqual(await heardAfter(() => tab.click("Previous")), []);
  assertPlayed(await heardAfter(() => tab.click("Previous")), 16, 20);
});
