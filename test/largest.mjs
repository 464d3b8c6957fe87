#!/usr/bin/env node
// Opens a session with two full records in the built page, compares them, and merges a correction.
import assert from "node:assert/strict";
import { withTab } from "./support/chromium.mjs";
import { codingSteps } from "./support/coding.mjs";
import { pastOf, writeSession } from "./support/session_files.mjs";

// There's a remark every ten seconds. Bo labels every fourth as advice, and is too late for every
// hundredth, which is never one of those.
const record = (tapFor) => Array.from({ length: 2000 }, (_, i) => tapFor(i, 10_000 * (i + 1)));
const ann = record((i, at) => ({ at, code: "reflection" }));
const bo = record((i, at) => ({ at: at + (i % 100 === 1 ? 4000 : 1500), code: i % 4 ? "reflection" : "advice" }));

await withTab(async (tab, folder) => {
  const { texts } = codingSteps(tab, folder);
  const open = (format, observers) =>
    tab.chooseFile(writeSession(folder, { format, title: "The largest session", observers }));
  await open(1, [{ name: "Ann", taps: ann }, { name: "Bo", taps: bo }]);
  await tab.until(`document.querySelector("h1").textContent === "The largest session"`);

  await tab.click("Compare");
  await tab.until(`document.querySelector(".counts")`);
  assert.deepEqual(await texts(".counts dd"), ["1480", "500", "20", "20"]);

  // One more tap is refused out loud.
  await tab.click("Code");
  await tab.click("Code as Ann");
  await tab.click("Advice");
  await tab.until(`document.querySelector(".toasts").textContent.includes("That tap wasn’t kept")`);

  // Bo's record comes in with a past of 500 sittings, and then again with one more, in which he agrees.
  const sendBo = (taps, sittings) =>
    open(2, [{ id: 2, name: "Bo", taps, past: { ...pastOf("Bo", sittings, 1), is_partial: true } }]);
  await tab.click("Code");
  await sendBo(bo, 500);
  await tab.until(`document.querySelector(".toasts").textContent.includes("here already")`);
  await sendBo(ann, 501);
  await tab.until(`document.querySelector(".toasts").textContent.includes("Updated Bo’s taps.")`);
  await tab.click("Compare");
  await tab.until(`document.querySelector(".counts dd")?.textContent === "2000"`);
});
