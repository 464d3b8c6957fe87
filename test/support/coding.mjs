// Steps that several scripts take, mostly on the coding screen.
import { mkdtempSync, writeFileSync } from "node:fs";
import { join } from "node:path";

export const video = `document.querySelector("video")`;
export const isStopped = `${video}.paused && (document.querySelector(".play")?.textContent.trim() ?? "Play") === "Play"`;

export function codingSteps(tab, folder) {
  const texts = (selector) =>
    tab.run(`[...document.querySelectorAll("${selector}")].map((it) => it.textContent.trim())`);

  const newSession = async () => {
    await tab.run(`document.querySelector('[aria-label="All sessions"]')?.click()`);
    await tab.click("New session");
    await tab.until(`document.activeElement.matches("dialog input")`);
    await tab.send("Input.insertText", { text: "Week 1" });
    await tab.click("Create");
    await tab.click("Code as Supervisor");
  };

  // Hands the page a file, by the chooser unless another `way` is given.
  const give = async (name, bytes, way = tab.chooseFile) => {
    const file = join(mkdtempSync(join(folder, "take-")), name);
    writeFileSync(file, bytes);
    await tab.until(`document.querySelector(".stopwatch, video")`);
    await tab.run(`void (window.earlier = ${video})`);
    await way(file);
  };

  const open = async (name, bytes, way) => {
    await give(name, bytes, way);
    await tab.until(`${video} !== earlier && ${video}.readyState >= 2 && !${video}.seeking`);
  };

  // Waits for the message that refuses the file, and closes it.
  const refuse = async (name, bytes, way) => {
    await give(name, bytes, way);
    await tab.until(`document.querySelector(".toast")?.textContent.includes("can’t play “${name}”")`);
    await tab.run(`document.querySelector(".toast button").click()`);
    await tab.until(`document.querySelector(".stopwatch") && !document.querySelector(".toast")`);
  };

  // The page has the browser ask before leaving until each change is on disk.
  const reload = async () => {
    await tab.until(`dispatchEvent(new Event("beforeunload", { cancelable: true }))`);
    await tab.run(`window.isOld = true`);
    await tab.send("Page.reload");
    await tab.until(`!window.isOld && document.querySelector("h1")`);
  };

  // Presses Play once, taps at each of these seconds, and tells what happened by the time that the
  // file stopped. It's hurried along between the taps, to keep the script short.
  const play = async (taps = []) => {
    const played = await tab.run(`new Promise((resolve) => {
      const [media, taps] = [${video}, ${JSON.stringify(taps)}];
      document.querySelector(".play").click();
      const from = Math.round(media.currentTime);
      let saidEndEarly = false;
      const timer = setInterval(() => {
        if (media.paused) {
          clearInterval(timer);
          return resolve({ from, to: Math.round(media.currentTime), saidEndEarly });
        }
        // It slows as a tap nears, so that a busy machine doesn't overshoot.
        media.playbackRate = Math.max(1, Math.min(16, Math.floor((taps[0] ?? Infinity) - media.currentTime)));
        if (document.querySelector(".finished")) saidEndEarly = true;
        if (media.currentTime >= taps[0]) {
          taps.shift();
          document.querySelector('[aria-label="Reflection"]').click();
        }
      }, 10);
    })`);
    await tab.until(isStopped);
    return { ...played, saysEnd: (await texts(".finished")).length === 1 };
  };

  const isWarned = async () => (await texts(".alert.warning")).length > 0;
  return { texts, newSession, open, refuse, reload, play, isWarned };
}

// What `play` gives for a file that was played to its end.
export const through = (from, to) => ({ from, to, saidEndEarly: false, saysEnd: true });
