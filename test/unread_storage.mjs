#!/usr/bin/env node
// Has the browser refuse to read its storage for a while, which a page test can't do.
import assert from "node:assert/strict";
import { writeFileSync } from "node:fs";
import { join } from "node:path";
import { withTab } from "./support/chromium.mjs";

const refuseWhenTold = `
  const open = IDBFactory.prototype.open;
  IDBFactory.prototype.open = function (...args) {
    if (sessionStorage.refuse) throw new DOMException("The connection was lost.", "UnknownError");
    return open.apply(this, args);
  };`;

// The page has the browser ask before leaving until each change is on disk.
const isSaved = `dispatchEvent(new Event("beforeunload", { cancelable: true }))`;
const cards = `[...document.querySelectorAll(".sessions small")].map((it) => it.textContent)`;

function writeSession(file, taps) {
  const observers = [{ id: 1, name: "Ann", record: { taps } }];
  const session = { id: "week-1", title: "Week 1", created: "2027-01-08T09:00:00Z", observers, tolerance: 3000, notes: [] };
  writeFileSync(file, JSON.stringify({ format: "counseling-practice-coder/1", session }));
  return file;
}

await withTab(async (tab, folder) => {
  const reload = async () => {
    await tab.until(isSaved);
    await tab.run(`window.isOld = true`);
    await tab.send("Page.reload");
    await tab.until(`!window.isOld && document.querySelector("h1")`);
  };

  // Stet withdraws a question unless a real key or pointer led to it, as one always does in use.
  const openFile = async (file) => {
    await tab.until(`document.querySelector("input[type=file]")`);
    for (const type of ["keyDown", "keyUp"]) await tab.send("Input.dispatchKeyEvent", { type, key: "Tab" });
    await tab.chooseFile(file);
  };

  await tab.send("Page.enable");
  await openFile(writeSession(join(folder, "new.json"), [{ at: 5000, code: "open" }]));
  await tab.click("All sessions");
  await tab.send("Page.addScriptToEvaluateOnNewDocument", { source: refuseWhenTold });
  await tab.run(`sessionStorage.refuse = "yes"`);
  await reload();

  // Saving works again by the time that an older file of the same session is opened.
  await tab.until(`document.querySelector(".alert")?.textContent.includes("couldn’t be read")`);
  await tab.run(`delete sessionStorage.refuse`);
  await openFile(writeSession(join(folder, "old.json"), []));
  await tab.click("Cancel");
  await reload();
  await tab.until(`${cards}.length === 2`);
  assert.equal((await tab.run(cards))[0], "Ann: 1 tap");

  // A browser that never allows storage can still be used to code a file and send it back.
  await tab.run(`sessionStorage.refuse = "yes"`);
  await reload();
  await openFile(join(folder, "old.json"));
  await tab.click("Open anyway");
  await tab.click("Code as Ann");
  await tab.click("Forward 5 seconds");
  await tab.click("Advice");
  await tab.until(`document.querySelector("h3").textContent === "1 tap"`);
});
