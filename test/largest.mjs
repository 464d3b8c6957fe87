#!/usr/bin/env node
// Opens a session with two full records in the built page, compares them, and merges a correction.
import assert from "node:assert/strict";
import { writeFileSync } from "node:fs";
import { join } from "node:path";
import { withTab } from "./support/chromium.mjs";

// There's a remark every ten seconds. Bo labels every fourth as advice, and is too late for every
// hundredth, which is never one of those.
const record = (tapFor) => ({ taps: Array.from({ length: 2000 }, (_, i) => tapFor(i, 10_000 * (i + 1))) });
const ann = record((i, at) => ({ at, code: "reflection" }));
const bo = record((i, at) => ({ at: at + (i % 100 === 1 ? 4000 : 1500), code: i % 4 ? "reflection" : "advice" }));
const session = {
  id: "largest",
  title: "The largest session",
  created: "2027-01-08T09:00:00Z",
  observers: [
    { id: 1, name: "Ann", record: ann },
    { id: 2, name: "Bo", record: bo },
  ],
  tolerance: 3000,
  notes: [],
};

await withTab(async (tab, folder) => {
  const file = join(folder, "largest.json");
  writeFileSync(file, JSON.stringify({ format: "counseling-practice-coder/1", session }));
  await tab.chooseFile(file);
  await tab.until(`document.querySelector("h1").textContent === "The largest session"`);

  await tab.click("Compare");
  await tab.until(`document.querySelector(".counts")`);
  const counts = await tab.run(`[...document.querySelectorAll(".counts dd")].map((it) => it.textContent)`);
  assert.deepEqual(counts, ["1480", "500", "20", "20"]);

  // One more tap is refused out loud.
  await tab.click("Code");
  await tab.click("Code as Ann");
  await tab.click("Advice");
  await tab.until(`document.querySelector(".toasts").textContent.includes("That tap wasn’t kept")`);

  // Bo's record comes in with a past of 500 sittings, and then again with one more, in which he agrees.
  const history = (name, sittings) => {
    const seen = Array.from({ length: sittings }, (_, i) => ({ sitting: `${name} ${i}`, count: 4 }));
    return { seen, latest: seen.slice(-1) };
  };
  const sendBo = async (record, sittings) => {
    const past = { taps: history("taps", sittings), name: history("name", 1), rival_names: [], is_partial: true };
    const observers = [{ id: 2, name: "Bo", record, past }];
    const sent = join(folder, `bo-${sittings}.json`);
    writeFileSync(sent, JSON.stringify({ format: "counseling-practice-coder/2", session: { ...session, observers } }));
    await tab.chooseFile(sent);
  };
  await tab.click("Code");
  await sendBo(bo, 500);
  await tab.until(`document.querySelector(".toasts").textContent.includes("here already")`);
  await sendBo(ann, 501);
  await tab.until(`document.querySelector(".toasts").textContent.includes("Updated Bo’s taps.")`);
  await tab.click("Compare");
  await tab.until(`document.querySelector(".counts dd")?.textContent === "2000"`);
});
