# Counseling Practice Coder

A keypad for classifying a trainee counselor's remarks during a role play. It then lines up two
observers' records, to show where they disagree. It runs in the browser, with no server, and comes
with a short scripted role play to try it on.

It's written in Stet, whose pages are experimental. It has only been tried in Chromium.

## Using it

1. **Make a session,** choose who's coding, and open the video or sound file. If the recording plays
   somewhere else, use the page's clock, and start the two together.
2. **Tap as each of the trainee's remarks ends:** `1` or `O` for an open question, `2` or `C` for a
   closed one, `3` or `R` for a reflection, and `4` or `A` for advice. Space plays and pauses, the
   arrows skip five seconds, and Backspace undoes. A tap can be relabeled or deleted.
3. **Have a second observer do the same,** on this device or on their own. For that, send them the
   session file, and open the one that they send back.
4. **Compare.** You get both records on one timeline, Cohen's kappa, the balance of listening to
   advising, the runs of questions and a list of every tap. "Watch together" plays each moment that's
   worth a second look, with room for a note.

Sessions are kept in the browser's storage, so save a session file of any that you want to keep.
Nothing is uploaded. A recording is never stored, so it has to be opened again on each visit.

## The rules, and how each is checked

These are **proved** for every input. The claims are in `site/src/rules/`, and most of them speak of
calls that return, so they don't rule out a panic.

| Rule | Where |
|-|-|
| Each tap matches at most one of the other observer's, within the time tolerance and in order. | `matching.stet`, `lineup.stet` |
| Matching never favors taps for having the same label. It's given only the times, and no relabeling changes those. | `lineup.stet` |
| No tap is dropped. Reading down either side of the lined-up rows gives back that observer's whole record, and each tap is counted as matched or as theirs alone. | `lineup.stet`, `agreement.stet` |
| No other matching that keeps the first rule has more pairs. | `matching.stet` |
| Every pair with different labels, and every unmatched tap, is among the moments to watch again. | `highlights.stet` |
| The runs of questions are exactly the unbroken stretches of three or more. | `habits.stet` |
| Merging a session file keeps every tap of both copies, under its observer's name. | `merging.stet` |

The rest is **only tested:**

- Which of the largest matchings is chosen. That's compared with a search of all matchings, on small
  generated records, and the lag is tested with examples.
- Kappa, the percentages, the balance, the order of the moments, and the merging of notes.
- Reading and writing files, saving, Undo, and all that the page draws. Page tests read the figures,
  lists and drawings back, and compare them with answers that were worked out by hand.
- A tap's time. `test/playback.mjs` plays a sound file in real time. A video was only tried once, outside the tests.

## What the brief left open

- **Reaction times.** As many taps are matched as the tolerance allows. It starts at 3 seconds, and
  can be set from 0.5 to 10. Where a tap has a choice of partners, it takes the one that best fits the
  median lag between the two observers. The lag never stretches the tolerance. A tolerance that's
  longer than the gaps between remarks can pair taps that were for different ones.
- **Kappa** is for the matched pairs, since nobody knows how many remarks both observers missed.
  Beside it is the plain agreement if every unmatched tap counts as a disagreement. Its words, such as
  "substantial", are Landis and Koch's.
- **Listening** is counted in reflections. A question is neither listening nor advising.
- **The most telling moment** is a reflection that the other observer took for advice. Then come a
  question taken for a statement, an unmatched tap, open against closed, and a run of questions.
- **Merging** replaces a record only with one that has the same name and carries on from it. Otherwise
  both are kept, as "Ann" and "Ann (2)". So a file can bring back a last tap that was deleted here.
- **Limits.** A record holds 2,000 taps, and the page says so if it refuses one. If two tabs save the
  same session at the same instant, the later save wins.

## Working on it

    stet run --watch                    # serves it at http://127.0.0.1:8080
    stet prove --thorough
    stet test --thorough --scripts      # needs Node 22.15 or later, and Chromium
    stet release                        # writes site/dist, which works in any folder of a static host

In `site/src/`, `rules/` has plain functions and their claims, `state/` has what the page remembers,
and `views/` has what it draws. Each file's tests and styles are beside it.

The page uses Stet's look, data tables, dialogs, menus, tabs, toasts, shortcuts, file pickers, icons
and undo. It leaves out two parts that might seem to fit:

- `extra/zoomable` scales a picture both ways, and the timeline has to stretch only in time.
- Code and Compare are links and not `widgets/tabs`, which would take the arrow keys that skip
  through the recording.
