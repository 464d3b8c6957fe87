// Writes session files for the scripts to open.
import { mkdtempSync, writeFileSync } from "node:fs";
import { join } from "node:path";

// Gives the file's path. Each observer needs a name and taps, and whatever else the format asks for.
export function writeSession(folder, { format = 1, observers, ...details }) {
  const session = {
    id: "week-1",
    title: "Week 1",
    created: "2027-01-08T09:00:00Z",
    observers: observers.map(({ taps, ...rest }, i) => ({ id: i + 1, record: { taps }, ...rest })),
    tolerance: 3000,
    notes: [],
    ...details,
  };
  const file = join(mkdtempSync(join(folder, "session-")), "session.json");
  writeFileSync(file, JSON.stringify({ format: `counseling-practice-coder/${format}`, session }));
  return file;
}

// A past in which the taps and the name have each been changed in this many sittings.
export function pastOf(name, tapSittings, nameSittings) {
  const history = (sittings) => {
    const seen = Array.from({ length: sittings }, (_, i) => ({ sitting: `${name} ${i}`, count: 4 }));
    return { seen, latest: seen.slice(-1) };
  };
  return { taps: history(tapSittings), name: history(nameSittings), rival_names: [], is_partial: false };
}
