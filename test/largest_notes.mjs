#!/usr/bin/env node
// Merges a note for each of the most moments that two records can have, and one very long note.
import assert from "node:assert/strict";
import { withTab } from "./support/chromium.mjs";
import { writeSession } from "./support/session_files.mjs";

const many = (length, make) => Array.from({ length }, (_, i) => make(i));
const observer = (name, delay) => ({ name, taps: many(2000, (i) => ({ at: 10_000 * i + delay, code: "advice" })) });
const observers = [observer("Ann", 0), observer("Bo", 5000)];
const lines = (writers, note) => writers.flatMap((it) => many(note ? 1 : 1000, (i) => `${it} wrote ${i}.`)).join("\n");

await withTab(async (tab, folder) => {
  for (const writer of ["Ann", "Bo"]) {
    const note = (i) => ({ span: { from: 5000 * i, to: 5000 * i }, text: lines(["Both", writer], i), is_talked_over: false });
    await tab.chooseFile(writeSession(folder, { title: "The most notes", observers, notes: many(4000, note) }));
    const message = `${writer === "Ann" ? "Opened “The most notes”. " : ""}4,000 notes were updated.`;
    await tab.until(`[...document.querySelectorAll(".toast")].some((it) => it.textContent.trim().startsWith("${message}"))`);
    await tab.until(`document.querySelector("h1").textContent === "The most notes"`);
  }

  await tab.click("Feedback");
  await tab.until(`document.querySelector(".sheet")`);
  const shown = await tab.run(`[...document.querySelectorAll(".topic-notes span")].map((it) => it.textContent)`);
  assert.deepEqual(shown, many(4000, (i) => lines(["Both", "Ann", "Bo"], i)));
});
