# Counseling Practice Coder

A keypad for classifying a trainee counselor's remarks during a role play. It then lines up two
observers' records, to show where they disagree. It runs in the browser, with no server, and comes
with a short scripted role play to try it on.

It's written in Stet, whose pages are experimental. It has only been tried in Chromium.

## Using it

1. **Make a session,** choose who's coding, and open the video or sound file. If the recording plays
   somewhere else, use the page's clock, and start the two together.
2. **Tap as each of the trainee's remarks ends:** `1` or `O` for an open question, `2` or `C` for a
   closed one, `3` or `R` for a reflection, and `4` or `A` for advice. Space plays and pauses, the
   arrows skip five seconds, and Backspace undoes. A tap can be relabeled or deleted, and if the
   clock was started early or late, "Shift taps…" moves them all. The speed is 1× each time that this
   screen is opened.
3. **Have a second observer do the same,** on this device or on their own. For that, send them the
   session file, and open the one that they send back. Corrections travel the same way.
4. **Compare.** You get both records on one timeline, Cohen's kappa, the balance of listening to
   advising, the runs of questions and a list of every tap. "Watch together" plays each moment that's
   worth a second look, with room for a note, and for settling a disagreement.
5. **Give the trainee the feedback sheet,** on paper or as text for an email.

Sessions are kept in the browser's storage, so save a session file of any that you want to keep.
Nothing is uploaded. A recording is never stored, so it has to be opened again on each visit.

## Opening the recording

**The browser goes by what's in a file, whatever it's called.** So an MKV, "ROLE.MOV" or a file with no
extension plays if the browser knows its format. If the browser reports an error, or a silent try ends
as soon as it starts, the file is refused by name and the clock comes back. That needs no press of Play.
There's no time limit, so a file that's slow to open isn't refused.

If the browser comes to damage further on and reports it, the file is refused then. If a tap has been
made for it by that time, it stays the session's recording.

These always hold:

- A file that's chosen or dropped as the recording either plays, or is refused with a message that
  names it.
- A refused file changes no tap, and the session still knows its own recording.

## Shifting a record

"Shift taps…" moves each of one observer's taps earlier or later, by 0.1 to 600 seconds in tenths.
Any other number is refused, and so is a shift that would put a tap before 0:00 or past 24 hours.
Moving past the recording's end is allowed.

- **It's a correction like any other.** It's saved at once, it's one step for Undo and Redo, and it
  travels in the session file. A tap that's made afterwards gets the time that's showing.
- **Decisions go with their taps,** so a disagreement that's still there stays settled. That includes
  one that was settled on another device, before the shift got there.
- **Notes keep their words and their times.** So a note whose moment has moved is listed under "Other
  notes", and the moment isn't marked as talked over at its new time.

These always hold:

- A shift moves all of one observer's taps by the same amount, and nobody else's.
- Shifting, and then shifting back by the same amount, leaves Compare, the CSV and the feedback sheet
  as they were.

## Settling, and the feedback sheet

A pair with different labels, or an unmatched tap, can be settled wherever it's watched again, as any
label or as "Don't count it". A decision is saved at once, and can be changed or taken back. Notes and
"Talked over" have no bearing on it.

- **A decision belongs** to its two observers, in either order and under any names, and to those very
  taps, with their labels and their times, allowing for any shift since. Taps at one instant are
  settled separately.
- **It's set aside** while a correction, a file or the tolerance takes its pair or unmatched tap away.
  It then counts for nothing, and applies again if they come back.
- **The agreed record** has a remark for each agreeing pair, and for each disagreement that's settled
  with a label. They go by the time of the earlier tap, with ties in the CSV's order. An unsettled
  disagreement isn't counted, and ends a run of questions. "Don't count it" doesn't end one.
- **The feedback sheet** is for the two observers who are being compared. It has the agreed record with
  its figures, every note in the session that has words, and what wasn't counted. It's a draft while
  any disagreement is unsettled. It shows neither kappa nor who tapped what.

These always hold:

- Settling never changes anyone's taps, the matching, kappa, the label table or the CSV.
- Every pair and every unmatched tap is exactly one of these: a remark in the agreed record, not
  counted, or unsettled. Swapping the observers changes none of that.
- A decision never applies to taps other than those that it was made for.

## When a file is opened

Each observer has a *past*, which lists the changes to their taps and name by random ids, so no
device's clock matters. For each observer who's in both copies:

- **If their taps have changed in one copy** since the two parted, that copy's taps stand, however many
  files were skipped or passed through other devices. Adding, relabeling, deleting, shifting, Undo and
  Redo are all changes.
- **If they've changed in both,** both records are kept, each under its own name, as "Bo" and "Bo (2)".
  But if the two have the same taps, or one has none, there's one record, with those taps.
- **A later file** from the same device updates the record that came from it. Two records that were
  kept stay two until someone removes one, even if they come to agree.
- **A new name** travels in the same way, apart from the taps. If both copies were renamed, each keeps
  its own name, until someone who has opened the other's file renames it again.
- **The message** names each record that was updated or renamed, and each that's now kept twice.

Observers who were added separately stay separate, even with one name. One who was removed here comes
back with a file that has them. The title and the tolerance here stay.

Decisions travel too, and need no clock either:

- **One that was made, changed or taken back in one copy** since the two parted stands.
- **If both copies changed it** to the same thing, that stands, and if one took it back, the other
  stands. Otherwise they clash: it's unsettled, and its moment shows each choice. Settling it again
  replaces them all, wherever that travels.
- **The message** says how many decisions were updated, and how many clash.

So do a note's words, since each note has a past of its own:

- **Words that were written, changed or deleted in one copy** since the two parted stand.
- **If both copies changed them,** the note has the lines of both, with ours first. A line that they
  share is there once, and one that the other copy has only as carried on, after a space, gives its
  place to the longer line. If one copy deleted the note, or left it blank, the other's stands.
- **"Talked over"** is no change to the words. A moment is marked if either copy marks it.
- **The message** says how many notes' words were updated, if any.

These always hold:

- Opening a file never loses a tap or its label from either copy, unless a later change to that same
  record replaced it.
- Opening a file again, or an earlier one from the same device, changes nobody's taps and adds no
  second record, old-format files and removed observers aside. Nor does it change a decision.
- A file that an earlier page wrote removes no decision.
- Opening a file never loses a note's words, unless a later change to that note replaced them. It never
  repeats a line that nobody wrote twice.
- Opening a file again, or an earlier one from the same device, changes no note's words, earlier pages'
  files aside.

**Old files and sessions,** from before the page kept pasts, still open with all their taps and notes.
An old session's pasts begin with its records as they were, so the files that are saved from it follow
the rules above. Files are now in format /5, which earlier pages can't open. Those in format /4 have
no pasts for notes, those in /3 no shifts either, and those in /2 no decisions. "Old-format" here means
/1.

A note from an earlier page is known only by its words. If those are the very words that the other
copy's note began from, it counts as unchanged. Otherwise nothing shows which is newer, so it counts as
changed in both, and can bring back words that were deleted or mended. Lines that an earlier page has
already repeated stay until someone deletes them.

An old-format file can't show which record is newer, and nor can two old sessions whose records already
differed. There the earlier rule applies: a record is replaced only by one that has the same name and
carries on from it, and otherwise both are kept. So an old-format file can bring back a last tap that
was deleted here. Observers who share a name are then told apart by their taps, and one who hasn't
started only gets the taps of the observer with the same number.

## The rules, and how each is checked

The rules in these tables are **proved** for every input. The files are in `site/src/rules/`. Each
proof is about a function's answer. That the page calls it with the right values, and then draws or
saves the answer, is only tested.

| Comparing | Where |
|-|-|
| Each tap matches at most one of the other observer's, within the time tolerance and in order. | `matching.stet`, `comparison.stet` |
| Matching never favors taps for having the same label. However the taps are relabeled, the same ones are matched. | `comparison.stet` |
| As many taps are matched as the first rule allows. Where there's a choice, the pairs best fit the lag that a first pass measured, and a tie goes to the earlier taps. The lag that's shown is the final pairs' median gap. | `matching.stet`, `comparison.stet` |
| Swapping the two observers gives the same pairs, counts and kappa, and the opposite lag. | `comparison.stet`, `agreement.stet` |
| No tap is dropped. Each is counted as matched or unmatched, and is listed once, with the pairs or with the unmatched taps. | `comparison.stet`, `agreement.stet`, `ledger.stet` |
| Each cell of the label table counts the pairs or unmatched taps with its labels. Its lines and columns add up to each observer's own counts. | `label_table.stet` |
| The CSV has a line for each pair and each unmatched tap, with its times, labels and result. | `exports.stet` |
| Kappa and its two percentages follow Cohen's formula, to the nearest hundredth. It's missing only if there are no pairs, or all their taps have one label. | `agreement.stet` |
| Listening is the number of reflections, and advising the number of pieces of advice. The balance never leans to the side that has fewer. | `habits.stet` |
| The runs of questions are exactly the unbroken stretches of three or more. | `habits.stet` |
| Unless you choose otherwise, an observer's partner in Compare has taps and isn't a likely copy of their own record, if there's anyone like that. Recognizing a copy, and starting from an observer who has taps, are only tested. | `comparison.stet` |

| Watching again | Where |
|-|-|
| Every pair with different labels, every unmatched tap and every run of questions is among the moments to watch again. No pair that agrees is. They're in order of reason, and then of time. | `highlights.stet` |
| The clip for a pair, an unmatched tap or a run contains all of its taps. | `session.stet`, `comparison.stet` |
| If the recording ends during a clip, the clip stops there. If it ends before the clip, there's nothing to play. | `highlights.stet` |
| The first recording that's opened for a session is taken for the wrong one if a tap is more than ten seconds past its end, and not otherwise. This is proved for a recording that gives its length. | `session.stet` |
| A file of the same size as the session's recording is never taken for the wrong one, whatever length the browser gives it. | `session.stet` |

| Correcting | Where |
|-|-|
| Adding, relabeling or deleting a tap changes no other tap. Saving one observer's record changes nobody else's. | `taps.stet`, `session.stet` |
| A shift moves each of a record's taps by the same amount, and keeps their labels and order. It's refused, and changes nothing, exactly when a tap would come before 0:00 or past 24 hours. Reading the amount that was typed is only tested. | `taps.stet`, `places.stet` |
| After a shift on this device, a pair or unmatched tap that's still there has the decisions that it had before, and no others. | `session.stet`, `decisions.stet` |
| An observer isn't removed if their record has changed since it was shown. Renaming changes nothing but that observer's name. No two observers are shown with the same name. | `session.stet` |
| A session is deleted only after a yes. One that couldn't be read is replaced only after a yes, though noticing that there is one is only tested. These two rely on Stet's experimental model of a page. | `../app.stet` |

| Settling, and the sheet | Where |
|-|-|
| Settling changes no tap, name, note or tolerance, and no decision about other taps. The new choice replaces all earlier ones, even after a clash, and taking it back leaves none. | `decisions.stet` |
| A disagreement gets exactly the decisions that were made for its two observers, in either order, and for its very taps, apart from those that were replaced. A tap is known by its label, its time allowing for shifts, and its place among the taps at that instant. | `decisions.stet`, `subjects.stet`, `agreed.stet` |
| Each pair and unmatched tap is exactly one of a remark, not counted, or unsettled. A pair that agrees keeps its label, and a disagreement is settled when exactly one choice stands. Remarks have their earlier tap's time, and are in that order. | `agreed.stet` |
| The agreed runs are exactly the stretches of three or more agreed questions, so an unsettled disagreement ends one. Putting the remarks in order for that, and skipping what isn't counted, is only tested. | `agreed.stet` |
| The sheet is a draft exactly when a disagreement is unsettled. It has each note that has words, once, as it's saved and in order of time. | `sheet.stet` |

| Opening a session file | Where |
|-|-|
| A title or a name that a form takes is never blank in the way that would get its file refused. That each form goes by this rule, and takes any name that can be seen, is only tested. | `names.stet` |
| A file reads back as the session that was saved, if its id, title and names aren't blank. One that opens has a tolerance from 0.5 to 10 seconds. | `exports.stet` |
| A session that's new to a browser opens with every observer, in order, and with exactly their taps. | `merging.stet` |
| A record's taps are replaced only by a later copy of that record. With no past to go by, the other has to have the same name, and carry on from them. No tap is made up, and a name here gives way only to a later one. | `merging.stet` |
| If each copy has one record of an observer, and only one of the two has changed, its taps stand. If they have the same taps, or one has none, no second record is added. This leaves out old-format files. | `merging.stet` |
| Opening a file again, or an earlier one from the same device, changes nobody's taps and adds nobody. This leaves out old-format files and removed observers. | `merging.stet` |
| Observers who were added separately stay separate, unless the file is old-format or both were added before the page kept pasts. Two of a file's records never become one, unless one had been seen here already. | `merging.stet` |
| If a note's past has all of the other copy's changes and more, its words stand. No line of either is lost, unless the other has had the changes that wrote it, and a further one. No line is there more often than one copy had it, and "Talked over" is kept. This leaves out a file that was edited by hand to have two notes on one moment. | `notes.stet`, `lines.stet`, `merging.stet` |
| Opening a file twice in a row changes no note's words the second time, with the same exception. | `notes.stet` |
| Every decision of both copies is kept, and none is made up. Where only one copy has new decisions about a moment, its choice stands. Two devices that swap files come to the same choices, provided that they end with the same records, which is only tested. | `decisions.stet`, `merging.stet` |

The proofs about decisions and files trust each note's and record's past, which says what's later, how
far the taps have been shifted, and which places deleted taps have left empty. They also trust that
each change and decision has an id of its own. That the page keeps all of that right is only tested.

Comparing two records is also proved to end without a panic. Most of the other claims speak of calls
that return, so they don't rule one out.

A file or a saved session is **checked as it's read,** and refused whole if a record is out of order
or too long, or a time or a label is impossible. So is a file whose tolerance isn't from 0.5 to 10
seconds. A session that an earlier page saved in the browser with less opens with 0.5.
The build refuses code that sends a request
(`package.stet`).

The rest is **only tested:**

- All that the page draws, and how times are written. Page tests read the figures, lists and drawings
  back, and compare them with answers that were worked out by hand.
- The order of unmatched taps among the other rows, and that a swap leaves that order and the moments
  alone.
- The reason that a disagreement is given, the lengths that are shown for a run among the moments, how
  far the scales tip, kappa's words, the stricter percentage beside it, and the CSV's headings.
- That the page notes each change in a past. `travel.tests` passes files among three devices, and
  checks them against a model.
- Which of two kept records a later file updates, that a new name does travel, the message, and
  recognizing an observer in an old file or session.
- How many disagreements are settled, and how many decisions are set aside, updated or clashing. That
  two changes made apart clash. `decisions.tests` passes decisions among three devices, and checks them
  against a model.
- The order of a joined note's lines, how many notes were updated, and that an earlier file changes no
  words. `rules/notes.tests` passes edits among three devices, and checks them against a model.
- How far a merged record has been shifted, and so that decisions follow a shift through files.
  `moves.tests` crosses shifts and decisions among three devices.
- That shifting and shifting back leaves Compare, the CSV and the sheet as they were. The proofs above
  cover the taps and the choices, one shift at a time.
- The order of the agreed record's ties, and that a swap leaves the whole record alone. The sheet's
  figures and words, its text file, and how it prints.
- Refusing a damaged file, saving in the browser, Undo, and asking before an observer is removed.
- That a saved sample which can't be read is left alone until it's reset.
- Playing a clip, and a tap's time. `test/playback.mjs` plays a sound file in real time, and
  `test/moments.mjs` checks that a moment plays nothing outside its clip. Videos that play were only
  tried outside the tests.
- That a file either plays or is refused, and what the session then knows (`test/any_file.mjs`,
  `test/file_names.mjs` and `test/damaged.mjs`).
- That a coding screen opens at 1×, that a file plays to its own end (`test/own_end.mjs` and
  `test/false_start.mjs`), and what's done with one whose length is guessed (`test/misjudged.mjs`).

## What the brief left open

- **Reaction times.** As many taps are matched as the tolerance allows. It starts at 3 seconds, and
  can be set from 0.5 to 10. Where a tap has a choice of partners, it takes the one that best fits the
  median lag between the two observers, as measured on a first pass that prefers the nearest. If that's
  a tie, it takes the earlier, or of two at one instant, the one that was made first. The lag never
  stretches the tolerance. A tolerance that's longer than the gaps between remarks can pair taps that
  were for different ones.
- **Kappa** is for the matched pairs, since nobody knows how many remarks both observers missed.
  Beside it is the plain agreement if every unmatched tap counts as a disagreement. Its words, such as
  "substantial", are Landis and Koch's.
- **Listening** is counted in reflections. A question is neither listening nor advising.
- **The most telling moment** is a reflection that the other observer took for advice. Then come a
  question taken for a statement, an unmatched tap, open against closed, and a run of questions.
- **Two people who wrote the same words** have still each written them. Words give way only to a copy
  that has had everyone's part in them. So if a note has lines from Ann and Bo, and he mends his before
  opening her file, it has changed in both, and gets both wordings.
- **A decision goes with the two records** that it was made for, and with every later copy of them. So
  if a record is kept twice, a decision from before its taps changed applies to both, and a later one
  only to its own. A removed observer's decisions stay in the session and its file, with those taps'
  times and labels. They apply again if a file brings that record back.
- **A shift's seconds** may have a comma for the tenths, as in 1,5, since some phones have no point.
  The clock doesn't move with the taps, and it runs on while the form is open.
- **The same shift on two devices** counts once, since the two copies then have the same taps. If taps
  were shifted in one copy and made again at those times in the other, the decisions of both apply,
  and earlier ones follow the shift.
- **Two people who chose the same** have still each made a decision. If one changes theirs before
  opening the other's file, that's a clash. Choosing what already stands is no change.
- **A clash** can be settled, but not taken back. The message counts only the clashes that the file
  brought, for every pair of observers, and leaves out a count that's zero.
- **Who is compared first.** Compare passes over a record that has most of its taps in the very same
  milliseconds as the other's, or had before a shift, since a merge probably copied it. It can still
  be chosen by hand.
- **A title or an observer's name** counts as empty if it has only spaces and characters that can't be
  seen, such as zero-width spaces, direction marks and soft hyphens. No form takes one. Among other
  characters, those are kept.
- **A file that lacks any field** is refused as damaged, apart from the recording and its length. The
  page always writes the rest, even when they're empty.
- **A session that can't be read** from the browser's storage is left as it is. Opening a file that
  might replace it asks first.
- **A file that may be the wrong recording** gets a warning, and can still be played. One with the same
  size in bytes as the session's is taken for that very file. Any other goes by its length, or by its
  name until it gives one.
- **While someone codes,** the page never stops the open file before its own end, unless they ask. A file
  that takes the place of one that has ended starts at the top.
- **A moment plays only its own clip,** or the part of it that the open file has. If the clip starts at
  or after the file's end, the page says so and plays nothing. If the browser's own controls move the
  file out of the clip, it pauses, and Play starts the clip again. The page looks for a clip's end 25
  times a second, so the sound may run on for that long.

## Limits

- A record holds 2,000 taps, and the page says so if it refuses one.
- The page plays only the formats that the browser does. Chromium plays MP4, MP3, WAV and WebM, and an
  MKV or a MOV that has the same kinds of picture and sound. It refuses real AVI, WMV, WMA, MTS and AIFF
  files, which have to be converted. If it knows only a file's picture or only its sound, it may play
  just that.
- The browser has to guess the length of some files, such as an MP3 of varying bit rate with no Xing
  header. **The page goes by that guess until the file has played past it,** and from then on the session
  remembers how long that file is. So until then, it can be warned against if its taps were made by the
  clock or with an earlier page.
- The browser skips by its guess too, and lands in the wrong place without knowing. So once a file has
  proved over 2 seconds longer, only a clip that starts at 0:00 plays, and any other moment says that
  it can't be found. Before then, or if the guess was too long, the page can't tell. Skipping while
  coding such a file, or resuming at a last tap, puts the time out, so it's best converted to MP4 or WAV.
- If an MP3 is shorter than the browser guesses, the time jumps to the guess when the file ends. A tap
  that's made after its end gets that later time, and may not match.
- Once a session knows its recording's length, the page's clock stops there too. So if the clock was
  started early, the taps that are made after it stops all get the same time, and no shift can part them.
- "Use a clock instead" makes the session forget its recording. The next file that reaches to the taps
  is then taken for the right one with no warning, and after that the real one is warned against.
- A saved file doesn't bring back taps that were deleted here since, and the page says "Everything in
  that file was here already." To get them back, remove that observer and open the file again.
- Removing one of two kept records takes the decisions that were made for it alone out of use. The page
  gives no warning of that, and doesn't count them as set aside.
- A file brings its decisions, but not its tolerance, and nothing says that the two differ. So some of
  them may be set aside here, and the two devices then give different sheets.
- If two devices each delete a different one of two taps that have the same time and label, the tap
  that's left can get the deleted one's decision.
- The most pairs win, and a close fit never beats one more pair. Say that three remarks come 2.5
  seconds apart, and one observer misses the first and the other the last. That shows as two pairs for
  different remarks, which can lower kappa.
- Two people can't tap at once in two tabs of one browser. A session is saved whole, so of two saves
  within about a twentieth of a second, the earlier is lost without a word.
- A tab that's still running an earlier page drops a session's decisions if it saves that session. Nor
  does such a page note which of several taps at one instant it deleted, so after its file is opened,
  one of them can get the decision of another with the same label.
- If a tab that's still running the page from before shifts saves a session, the taps stay shifted but
  the session forgets how far. Its decisions then go by the times that they were made at.
- If a tab that's still running an earlier page saves a session, its notes lose their pasts, and count
  as an earlier page's. The session also forgets its recording's size.
- If an earlier page took a title or a name of only zero-width spaces, that session's files are refused
  until it's mended under "Rename…".
- Figures round to the nearest, so one disagreement in 200 pairs or more can show as 100%.
- A file's damaged recording field may read as no recording.

## Working on it

    stet run --watch                    # serves it at http://127.0.0.1:8080
    stet prove --thorough
    stet test --thorough --scripts      # needs Node 22.15 or later, and Chromium
    stet release                        # writes site/dist, which works in any folder of a static host

In `site/src/`, `rules/` has plain functions and their claims, `state/` has what the page remembers,
and `views/` has what it draws. Each file's tests and styles are beside it, and the longer proofs are
in `rules/proofs/`. Commit whatever `stet prove` saves in the top-level `proofs/`.

The page uses Stet's look, data tables, dialogs, menus, tabs, toasts, shortcuts, file pickers, icons
and undo. It leaves out three parts that might seem to fit:

- `extra/zoomable` scales a picture both ways, and the timeline has to stretch only in time.
- Code, Compare and Feedback are links and not `widgets/tabs`, which would take the arrow keys that
  skip through the recording.
- The sheet's remarks are a list and not an `extra/data_table`. There's nothing to sort or select, and
  a list can run in columns, on fewer pages.
