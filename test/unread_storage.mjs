#!/usr/bin/env node
// Has the browser refuse to read its storage for a while, which a page test can't do.
import assert from "node:assert/strict";
import { withTab } from "./support/chromium.mjs";
import { codingSteps } from "./support/coding.mjs";
import { writeSession } from "./support/session_files.mjs";

const refuseWhenTold = `
  const open = IDBFactory.prototype.open;
  IDBFactory.prototype.open = function (...args) {
    if (sessionStorage.refuse) throw new DOMException("The connection was lost.", "UnknownError");
    return open.apply(this, args);
  };`;

const cards = `[...document.querySelectorAll(".sessions small")].map((it) => it.textContent)`;

await withTab(async (tab, folder) => {
  const { reload } = codingSteps(tab, folder);
  const fileWith = (taps) => writeSession(folder, { observers: [{ name: "Ann", taps }] });
  const [older, newer] = [fileWith([]), fileWith([{ at: 5000, code: "open" }])];

  // Stet withdraws a question unless a real key or pointer led to it, as one always does in use.
  const openFile = async (file) => {
    await tab.until(`document.querySelector("input[type=file]")`);
    for (const type of ["keyDown", "keyUp"]) await tab.send("Input.dispatchKeyEvent", { type, key: "Tab" });
    await tab.chooseFile(file);
  };

  await tab.send("Page.enable");
  await openFile(newer);
  await tab.click("All sessions");
  await tab.send("Page.addScriptToEvaluateOnNewDocument", { source: refuseWhenTold });
  await tab.run(`sessionStorage.refuse = "yes"`);
  await reload();

  // Saving works again by the time that an older file of the same session is opened.
  await tab.until(`document.querySelector(".alert")?.textContent.includes("couldn’t be read")`);
  await tab.run(`delete sessionStorage.refuse`);
  await openFile(older);
  await tab.click("Cancel");
  await reload();
  await tab.until(`${cards}.length === 2`);
  assert.equal((await tab.run(cards))[0], "Ann: 1 tap");

  // A browser that never allows storage can still be used to code a file and send it back.
  await tab.run(`sessionStorage.refuse = "yes"`);
  await reload();
  await openFile(older);
  await tab.click("Open anyway");
  await tab.click("Code as Ann");
  await tab.click("Forward 5 seconds");
  await tab.click("Advice");
  await tab.until(`document.querySelector("h3").textContent === "1 tap"`);
});
