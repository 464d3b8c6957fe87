#!/usr/bin/env node
// Merges the most decisions that two records can need into the built page, settles the last
// disagreement, prints the sheet, and shifts a record.
import assert from "node:assert/strict";
import { withTab } from "./support/chromium.mjs";
import { codingSteps } from "./support/coding.mjs";
import { pastOf, writeSession } from "./support/session_files.mjs";

// Bo is always five seconds after Ann, so none of the 4,000 taps is matched.
function observer(name, delay) {
  const taps = Array.from({ length: 2000 }, (_, i) => ({ at: 10_000 * (i + 1) + delay, code: "reflection" }));
  return { name, taps, past: pastOf(name, 500, 500), gaps: [] };
}

const [ann, bo] = [observer("Ann", 0), observer("Bo", 5000)];
const decide = (row, choice) => ({
  id: JSON.stringify(row),
  first: ann.past.taps.latest,
  second: bo.past.taps.latest,
  subject: { row, first_place: 0, second_place: 0 },
  choice,
  replaces: [],
});
const decisions = [
  ...ann.taps.slice(1).map((tap) => decide({ only_first: tap }, { label: "open" })),
  ...bo.taps.map((tap, i) => decide({ only_second: tap }, i % 2 ? "not_counted" : { label: "closed" })),
];
const note = Array.from({ length: 200 }, (_, i) => `Line ${i} of a note that's longer than a page.`).join("\n");
const session = {
  format: 3,
  title: "The largest sheet",
  observers: [ann, bo],
  notes: [{ span: { from: 20_000, to: 20_000 }, text: note, is_talked_over: false }],
};

await withTab(async (tab, folder) => {
  const { texts } = codingSteps(tab, folder);
  const open = async (decisions, message) => {
    await tab.chooseFile(writeSession(folder, { ...session, decisions }));
    await tab.until(`document.querySelector(".toasts").textContent.includes("${message}")`);
    await tab.until(`document.querySelector("h1").textContent === "The largest sheet"`);
  };
  await open(decisions.slice(0, 3000), "3,000 decisions were updated.");
  await open(decisions, "999 decisions were updated.");

  await tab.click("Compare");
  await tab.click("Watch together");
  await tab.click("Advice");
  await tab.until(`document.querySelector(".progress").textContent === "4,000 of 4,000 disagreements settled."`);
  await tab.click("Close");

  await tab.click("Feedback");
  await tab.until(`document.querySelector(".sheet")`);
  assert.deepEqual(await texts(".draft"), []);
  assert.deepEqual(await texts(".topic-counts b"), ["1999", "1000", "0", "1"]);
  assert.deepEqual(await texts(".topic-runs li"), ["2999 questions in a row, from 0:15 to 5:33:20"]);
  assert.deepEqual(await tab.run(`[...document.querySelectorAll(".topic-notes span")].map((it) => it.textContent)`), [note]);
  assert.equal((await texts(".topic-remarks li")).length, 3000);

  // On paper there's nothing but the sheet, even with a message showing, and it runs on over the pages.
  await tab.send("Emulation.setEmulatedMedia", { media: "print" });
  assert.equal(await tab.run(`document.body.innerText.trim() === document.querySelector(".sheet").innerText.trim()`), true);
  const pdf = Buffer.from((await tab.send("Page.printToPDF", {})).data, "base64").toString("latin1");
  assert.ok(pdf.match(/\/Type \/Page\b/g).length > 25);

  // Bo's taps are still too late to match once they're shifted, so all of it stays settled.
  await tab.send("Emulation.setEmulatedMedia", { media: "screen" });
  for (const label of ["Code", "Code as Bo", "Shift taps…"]) await tab.click(label);
  await tab.until(`document.activeElement.ariaLabel === "Seconds"`);
  await tab.send("Input.insertText", { text: "1.5" });
  for (const label of ["Shift", "Compare"]) await tab.click(label);
  await tab.until(`document.querySelector(".progress")?.textContent === "4,000 of 4,000 disagreements settled."`);
  await tab.click("Feedback");
  await tab.until(`document.querySelector(".sheet")`);
  assert.deepEqual(await texts(".topic-runs li"), ["2999 questions in a row, from 0:13 to 5:33:20"]);
});
