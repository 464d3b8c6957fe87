# Counseling Practice Coder

This page is for a therapist who supervises trainee counselors. The supervisor and a second observer
each watch a recorded role play, and tap a key for each of the trainee's remarks: an open question, a
closed question, a reflection or a piece of advice. A reflection restates what the pretend client said.
The page lines up the two records, despite their different reaction times, and shows where they
disagree. Once the observers have settled those moments, it writes a feedback sheet for the trainee.

It runs in the browser with no server, and uploads nothing. It's written in Stet, whose pages are
experimental, and it has only been tried in Chromium.

## Start it

You need Stet, and Node 22.15 or later. Run this in the project's folder, and then open
http://127.0.0.1:8080.

    stet run --watch

The page comes with a short scripted role play, which Dana and Marcus have already coded. In a browser
that hasn't used the page before, press **See the sample compared**. It shows these counts:

| Same label | Different labels | Only Dana tapped | Only Marcus tapped |
|-|-|-|-|
| 14 | 3 | 2 | 2 |

Kappa, which measures agreement beyond chance, is "κ 0.75", or "substantial". Under "Worth watching
again", the page says "0 of 7 disagreements settled."

Press **Watch together**. It plays the moment at 1:27, which Dana took for advice and Marcus for a
reflection. Press **Reflection** and then **Close**, and the page says "1 of 7 disagreements settled."
**Feedback** now shows the trainee's sheet, which is a draft until the rest are settled.

## Code your own role play

1. **Make a session,** choose who's coding, and open the video or sound file. If the recording plays
   somewhere else, use the page's clock, and start the two together.
2. **Tap as each of the trainee's remarks ends.** Press `1` or `O` for an open question, `2` or `C` for
   a closed one, `3` or `R` for a reflection, and `4` or `A` for advice. Space plays and pauses, the
   arrows skip five seconds, and Backspace undoes. You can relabel or delete a tap, and if the clock was
   started early or late, "Shift taps…" moves them all.
3. **Have a second observer do the same,** on this device or on their own. For that, send them the
   session file, and open the one that they send back. Corrections travel the same way.
4. **Compare.** You get both records on one timeline, Cohen's kappa, the balance of listening to
   advising, the runs of questions and a list of every tap, which downloads as a CSV file. "Watch
   together" plays each moment that's worth a second look, and lets you write a note and settle it.
5. **Give the trainee the feedback sheet,** on paper or as text for an email.

Sessions are kept in the browser's storage, so save a session file of any that you want to keep. A
recording is never stored, so it has to be opened again on each visit.

## What's proved, and what's only tested

Stet's prover has checked these for every input:

- Taps are matched one to one, in order and within the time tolerance. Their labels play no part, and
  no tap is dropped.
- Kappa follows Cohen's formula. The counts, the runs of questions and the CSV's lines are exactly those
  of the taps.
- Correcting or shifting one record changes nobody else's, and settling changes no tap.
- Merging a session file loses no decision. It loses no tap and no line of a note, unless a later
  change replaced it.

Each proof is about a function's answer. That the page calls the function with the right values, and
then draws or saves its answer, is only tested. So are playing a recording, the time that a tap gets,
Undo, saving in the browser, the wording of the sheet and of messages, and the record of changes by
which a merge tells what's later.

That's all that you need to begin. The rest of this file gives [the rules that always
hold](#rules-that-always-hold) and just how each is checked, [the page's other rules](#other-rules),
[its limits](#limits), [what concerns earlier pages](#earlier-pages-and-their-files), and [how to work
on it](#working-on-it).

## Rules that always hold

Each rule is proved, by claims in the files of `site/src/rules/` that follow it, except where it says
that something is only tested. What an earlier page wrote is left out of a few, as [its
section](#earlier-pages-and-their-files) says.

### Comparing

- Each tap matches at most one of the other observer's, within the time tolerance and in order.
  (`matching.stet`, `comparison.stet`)
- Matching never favors taps for having the same label. However the taps are relabeled, the same ones
  are matched. (`comparison.stet`)
- As many taps are matched as the first rule allows. Where there's a choice, the pairs best fit the
  median lag between the observers, as measured on a first pass that prefers the nearest. A tie goes to
  the earlier tap, or of two at one instant, to the one that was made first. The lag never stretches
  the tolerance, and the one that's shown is the final pairs' median gap. (`matching.stet`,
  `comparison.stet`)
- Swapping the two observers gives the same pairs, counts and kappa, and the opposite lag. That it
  leaves the order of the rows, the moments and the agreed record alone is only tested.
  (`comparison.stet`, `agreement.stet`)
- No tap is dropped. Each is counted as matched or unmatched, and is listed once, with the pairs or with
  the unmatched taps. Where an unmatched tap comes among the other rows is only tested.
  (`comparison.stet`, `agreement.stet`, `ledger.stet`)
- Each cell of the label table counts the pairs or unmatched taps with its labels. Its lines and columns
  add up to each observer's own counts. (`label_table.stet`)
- The CSV has a line for each pair and each unmatched tap, with its times, labels and result. Its
  headings are only tested. (`exports.stet`)
- Kappa and its two percentages follow Cohen's formula, to the nearest hundredth. It's missing only if
  there are no pairs, or all their taps have one label. Its words, and the stricter percentage beside
  it, are only tested. (`agreement.stet`)
- Listening is the number of reflections, and advising the number of pieces of advice, so a question is
  neither. The balance never leans to the side that has fewer. How far it leans is only tested.
  (`habits.stet`)
- The runs of questions are exactly the unbroken stretches of three or more. (`habits.stet`)
- Unless you choose otherwise, an observer's partner in Compare has taps and isn't a likely copy of
  their own record, if there's anyone like that. Recognizing a copy, and starting from an observer who
  has taps, are only tested. (`comparison.stet`)

### The recording, and watching again

- A file that's chosen or dropped as the recording either plays, or is refused with a message that
  names it. A refused file changes no tap, and the session still knows its own recording. All of this
  is only tested.
- The first recording that's opened for a session is taken for the wrong one if a tap is more than ten
  seconds past its end, and not otherwise. This is proved for a recording that gives its length.
  (`recording.stet`)
- A file of the same size in bytes as the session's recording is never taken for the wrong one,
  whatever length the browser gives it. (`recording.stet`)
- Every pair with different labels, every unmatched tap and every run of questions is among the moments
  to watch again, and no pair that agrees is. They're in order of reason, and then of time. The reason
  that a disagreement is given, and the lengths that are shown for a run, are only tested.
  (`highlights.stet`)
- The clip for a pair, an unmatched tap or a run contains all of its taps. (`recording.stet`,
  `comparison.stet`)
- If the recording ends during a clip, the clip stops there. If it ends before the clip, there's nothing
  to play. That the page plays nothing outside the clip is only tested. (`highlights.stet`)

### Correcting

- Adding, relabeling or deleting a tap changes no other tap, and saving one observer's record changes
  nobody else's. (`taps.stet`, `session.stet`)
- A shift moves all of one observer's taps by the same amount, and keeps their labels and order. It's
  refused, and changes nothing, exactly when a tap would come before 0:00 or past 24 hours. Reading the
  amount that was typed is only tested. (`taps.stet`, `places.stet`)
- After a shift, a pair or unmatched tap that's still there has the decisions that it had before, and
  no others. That they follow a shift through files too, even if they were made before it got there, is
  only tested. (`session.stet`, `decisions.stet`)
- Shifting, and then shifting back by the same amount, leaves Compare, the CSV and the feedback sheet as
  they were. This is only tested.
- An observer isn't removed if their record has changed since it was shown. Renaming changes nothing but
  that observer's name. No two observers are shown with the same name. Asking before a removal is only
  tested. (`session.stet`, `names.stet`)
- A session is deleted only after a yes, and one that couldn't be read is replaced only after a yes.
  Both proofs rely on Stet's experimental model of a page. Noticing that there is such a session, even
  if it's the sample, is only tested. (`../app.stet`)

### Settling, and the sheet

- Settling changes no tap, name, note or tolerance, and so nothing in the matching, kappa, the label
  table or the CSV. Nor does it change a decision about other taps. The new choice replaces all earlier
  ones, even after a clash, and taking it back leaves none. (`decisions.stet`)
- A decision never applies to taps other than those that it was made for, though [one limit](#limits)
  concerns two taps that are just alike. A disagreement gets exactly the decisions that were made for
  its two observers, in either order and under any names, and for its very taps, apart from those that
  were replaced. A tap is known by its label, its time allowing for shifts, and its place among the taps
  at that instant. (`decisions.stet`, `subjects.stet`, `agreed.stet`)
- Each pair and each unmatched tap is exactly one of these: a remark in the agreed record, not counted,
  or unsettled. A pair that agrees is a remark with its own label, and a disagreement is settled when
  exactly one choice stands. Remarks have their earlier tap's time, and are in that order. That ties go
  in the CSV's order is only tested. (`agreed.stet`)
- The agreed runs are exactly the stretches of three or more agreed questions. An unsettled disagreement
  ends one, and "Don't count it" doesn't. Putting the remarks in order for that, and skipping what isn't
  counted, is only tested. (`agreed.stet`)
- The sheet is a draft exactly when a disagreement is unsettled. It has each note in the session that
  has words, once, as it's saved and in order of time. Its figures, its wording, its text file and how
  it prints are only tested. (`sheet.stet`)

### Session files

Each observer and each note has a *past*, which lists its changes by random ids. That's how a merge
tells which copy is later, so no device's clock matters.

- A file reads back as the session that was saved, if its id, title and names aren't blank. One that
  opens has a tolerance from 0.5 to 10 seconds. (`exports.stet`)
- A title or a name that a form takes is never blank in the way that would get its file refused. That
  each form goes by this rule, and takes any name that can be seen, is only tested. (`names.stet`)
- A session that's new to a browser opens with every observer, in order, and with exactly their taps.
  (`merging.stet`)
- Opening a file never loses a tap or its label from either copy, unless a later change to that same
  record replaced it. No tap is made up, and a name here gives way only to a later one. That a new name
  does travel is only tested. (`merging.stet`)
- If each copy has one record of an observer, and only one of the two has changed, its taps stand. If
  they have the same taps, or one has none, no second record is added. Which of two kept records a later
  file updates is only tested. (`merging.stet`)
- Observers who were added separately stay separate, even with one name. Two of a file's records never
  become one, unless one had been seen here already. (`merging.stet`)
- Opening a file again, or an earlier one from the same device, changes nobody's taps and adds nobody
  but an observer who was removed here. Nor does it change a decision or a note's words. For notes,
  what's proved is opening one file twice in a row, and the rest is only tested. (`merging.stet`,
  `decisions.stet`, `notes.stet`)
- Every decision of both copies is kept, and none is made up. Where a decision was made, changed or
  taken back in only one copy, that stands. Two devices that swap files come to the same choices,
  provided that they end with the same records. That they do, and that two changes made apart clash, is
  only tested. (`decisions.stet`, `merging.stet`)
- If a note's words were written, changed or deleted in only one copy, that copy stands. No line of
  either is lost, unless the other has had the changes that wrote it, and a further one. No line is
  there more often than one copy had it, and a moment is marked "Talked over" if either copy marks it.
  The order of a joined note's lines is only tested. (`notes.stet`, `lines.stet`, `merging.stet`)

### What the proofs take on trust

- The proofs about decisions and files trust each past to say what's later, how far the taps have been
  shifted, and which places deleted taps have left empty. They also trust that each change and decision
  has an id of its own. That the page keeps all of that right is only tested, by passing files among
  three devices and checking them against a model.
- The proofs about notes leave out a file that was edited by hand to have two notes on one moment.
- Comparing two records is proved to end without a panic. Most of the other claims speak of calls that
  return, so they don't rule one out.

Two more rules are checked in other ways. A file or a saved session is checked each time that it's read,
and is refused whole if a record is out of order or too long, or a time or a label is impossible.
That refusal is only tested. The build refuses code that sends a request (`package.stet`).

## Other rules

Where these go beyond the rules above, they're only tested, and so is all that the page draws. Page
tests read the figures, lists and drawings back, and compare them with answers that were worked out by
hand. The scripts in `test/` play sound files in Chromium. Videos that play were only tried outside the
tests.

### Opening and playing the recording

- **The browser goes by what's in a file, whatever it's called.** So an MKV, "ROLE.MOV" or a file with
  no extension plays if the browser knows its format.
- **A file is refused** if the browser reports an error, or a silent try of it ends as soon as it
  starts, and the clock then comes back. That needs no press of Play. There's no time limit, so a file
  that's slow to open isn't refused. If the browser reports damage further on, the file is refused then,
  but it stays the session's recording if a tap has been made for it.
- **A file that may be the wrong recording** gets a warning, and can still be played. Unless it has the
  same size as the session's, it goes by its length, or by its name until it gives one.
- **While someone codes,** the page never stops the open file before its own end, unless they ask. A
  file that takes the place of one that has ended starts at the top. The speed is 1× each time that the
  coding screen is opened.
- **A moment plays only its own clip,** or the part of it that the open file has. If the clip starts at
  or after the file's end, the page says so. If the browser's own controls move the file out of the
  clip, it pauses, and Play starts the clip again. The page looks for a clip's end 25 times a second, so
  the sound may run on for that long.

### Shifting a record

- **"Shift taps…"** moves a record earlier or later by 0.1 to 600 seconds, in tenths, and refuses any
  other number. The tenths may follow a comma, as in 1,5, since some phones have no point. Taps may move
  past the recording's end.
- **It's a correction like any other.** It's saved at once, it's one step for Undo and Redo, and it
  travels in the session file.
- **The clock doesn't move with the taps,** and it runs on while the form is open. A tap that's made
  afterwards gets the time that's showing.
- **Notes keep their words and their times.** So a note whose moment has moved is listed under "Other
  notes", and the moment isn't marked as talked over at its new time.

### Comparing and settling

- **The tolerance** starts at 3 seconds, and can be set from 0.5 to 10.
- **Kappa** is for the matched pairs, since nobody knows how many remarks both observers missed. Beside
  it is the plain agreement if every unmatched tap counts as a disagreement. Its words, such as
  "substantial", are Landis and Koch's.
- **A likely copy** is a record that has most of its taps in the very same milliseconds as the other's,
  or had before a shift. Compare passes over it at first, but it can be chosen by hand.
- **The most telling moment** is a reflection that the other observer took for advice. Then come a
  question taken for a statement, an unmatched tap, open against closed, and a run of questions.
- **A disagreement** is a pair with different labels, or an unmatched tap. It can be settled wherever
  it's watched again, as any label or as "Don't count it". Taps at one instant are settled separately.
- **A decision** is saved at once, and can be changed or taken back. Choosing what already stands is no
  change. Notes and "Talked over" have no bearing on it.
- **It's set aside** while a correction, a file or the tolerance takes its pair or unmatched tap away.
  It then counts for nothing, and applies again if they come back.
- **It goes with the two records** that it was made for, and with every later copy of them. So if a
  record is kept twice, a decision from before its taps changed applies to both, and a later one only to
  its own. A removed observer's decisions stay in the session and its file, with those taps' times and
  labels. They apply again if a file brings that record back.
- **The feedback sheet** is for the two observers who are being compared. It has the agreed record with
  its figures, the notes, and what wasn't counted. It shows neither kappa nor who tapped what.

### Opening a session file

- **Adding, relabeling, deleting, shifting, Undo and Redo** are all changes to a record. It doesn't
  matter how many files were skipped, or passed through other devices.
- **A record that has changed in both copies** is kept twice, each under its own name, as "Bo" and "Bo
  (2)". But if the two have the same taps, or one has none, there's one record, with those taps. A later
  file from the same device updates the record that came from it. Two records that were kept stay two
  until someone removes one, even if they come to agree.
- **The same shift on two devices** counts once, since the two copies then have the same taps. If taps
  were shifted in one copy and made again at those times in the other, the decisions of both apply, and
  earlier ones follow the shift.
- **A new name** travels as taps do, but apart from them. If both copies were renamed, each keeps its
  own name, until someone who has opened the other's file renames it again.
- **An observer who was removed here** comes back with a file that has them. The title and the tolerance
  here stay.
- **A decision that was changed in both copies** stands if they chose the same, and if one took it back,
  the other stands. Otherwise they clash, so it's unsettled, and its moment shows each choice. A clash
  can't be taken back, but settling it replaces all of its choices, wherever that travels.
- **A note that was changed in both copies** has the lines of both, with ours first. A line that they
  share is there once, and one that the other copy has only as carried on, after a space, gives its place
  to the longer line. If one copy deleted the note, or left it blank, the other's stands. "Talked over"
  is no change to the words, and a file can bring back a mark that was taken off.
- **Two people who chose or wrote the same** have still each made a change. So if one changes their
  decision before opening the other's file, that's a clash. And words give way only to a copy that has
  had everyone's part in them. If a note has lines from Ann and Bo, and he mends his before opening her
  file, it gets both wordings.
- **The message** names each record that was updated or renamed, and each that's now kept twice. It says
  how many decisions were updated, how many clashes the file brought among all pairs of observers, and
  how many notes' words were updated. It leaves out a count that's zero.
- **A file that lacks any field** is refused as damaged, apart from the recording and its length. The
  page always writes the rest, even when they're empty.

### Names and storage

- **A title or an observer's name** counts as empty if it has only spaces and characters that can't be
  seen, such as zero-width spaces, direction marks and soft hyphens. No form takes one. Among other
  characters, those are kept.
- **A session that can't be read** from the browser's storage is left as it is, until you agree to open
  a file in its place or, if it's the sample, to reset it.

## Limits

### Recordings

- The page plays only the formats that the browser does. Chromium plays MP4, MP3, WAV and WebM, and an
  MKV or a MOV that has the same kinds of picture and sound. It refuses real AVI, WMV, WMA, MTS and AIFF
  files, which have to be converted. If it knows only a file's picture or only its sound, it may play
  just that.
- The browser has to guess the length of some files, such as an MP3 of varying bit rate with no Xing
  header, so those are best converted to MP4 or WAV. The page goes by the guess until the file has played
  past it, and from then on the session remembers how long that file is. Until then, it can be warned
  against if its taps were made by the clock.
- The browser skips by its guess too, and lands in the wrong place without knowing. So once a file has
  proved over 2 seconds longer, only a clip that starts at 0:00 plays, and any other moment says that it
  can't be found. Before then, or if the guess was too long, the page can't tell. Skipping while coding
  such a file, or resuming at a last tap, puts the time out.
- If an MP3 is shorter than the browser guesses, the time jumps to the guess when the file ends. A tap
  that's made after its end gets that later time, and may not match.
- Once a session knows its recording's length, the page's clock stops there too. So if the clock was
  started early, the taps that are made after it stops all get the same time, and no shift can part them.
- "Use a clock instead" makes the session forget its recording. The next file that reaches to the taps
  is then taken for the right one with no warning, and after that the real one is warned against.

### Taps and figures

- A record holds 2,000 taps, and the page says so if it refuses one.
- A tolerance that's longer than the gaps between remarks can pair taps that were for different ones,
  since a close fit never beats one more pair. Say that three remarks come 2.5 seconds apart, and one
  observer misses the first and the other the last. That shows as two pairs for different remarks, which
  can lower kappa.
- Figures round to the nearest, so one disagreement in 200 pairs or more can show as 100%.
- Two people can't tap at once in two tabs of one browser. A session is saved whole, so of two saves
  within about a twentieth of a second, the earlier is lost without a word.

### Files

- A saved file doesn't bring back taps that were deleted here since, and the page says "Everything in
  that file was here already." To get them back, remove that observer and open the file again.
- Removing one of two kept records takes the decisions that were made for it alone out of use. The page
  gives no warning of that, and doesn't count them as set aside.
- A file brings its decisions, but not its tolerance, and nothing says that the two differ. So some of
  them may be set aside here, and the two devices then give different sheets.
- If two devices each delete a different one of two taps that have the same time and label, the tap
  that's left can get the deleted one's decision.
- A file's damaged recording field may read as no recording.

## Earlier pages and their files

You can skip this unless you have a file or a session from an earlier version of the page. Those still
open with all their taps and notes, and such a file removes no decision. Today's files are in format 5,
which earlier pages can't open. Format 4 has no pasts for notes, format 3 no shifts either, format 2 no
decisions, and format 1 no pasts at all.

- **A session from before pasts** is given pasts that begin with its records as they were. So the files
  that are saved from it follow the rules above.
- **A file in format 1** can't show which record is newer, and nor can two old sessions whose records
  already differed. There the older rule applies. A record is replaced only by one that has the same
  name and carries on from it, which is proved, and otherwise both are kept. Observers who share a name
  are told apart by their taps, and one who hasn't started only gets the taps of the observer with the
  same number. Recognizing an observer in that way is only tested.
- **So three of the rules that always hold leave out a file in format 1.** They're that the one changed
  record stands, that opening a file again changes no taps, and that observers who were added separately
  stay separate. Such a file can bring back a last tap that was deleted here. The third rule also leaves
  out two observers who were both added before the page kept pasts.
- **A note from an earlier page** is known only by its words. If those are the very words that the other
  copy's note began from, it counts as unchanged. Otherwise it counts as changed in both, so opening that
  file, even for a second time, can bring back words that were deleted or mended. Lines that an earlier
  page has already repeated stay until someone deletes them.
- **A session that was saved with a tolerance** of less than 0.5 seconds opens with 0.5.
- **A title or a name of only zero-width spaces** gets its session's files refused, until it's mended
  under "Rename…".
- **A recording whose length the browser guesses** can be warned against if its taps were made with an
  earlier page, until it has played past the guess.
- **A page from before decisions** didn't note which of several taps at one instant it deleted. So after
  its file is opened, one of them can get the decision of another with the same label.
- **A tab that's still running an earlier page** drops what it doesn't know of when it saves a session.
  The notes lose their pasts, and the session forgets its recording's size. With a page from before
  shifts, the taps stay shifted but the session forgets how far, so its decisions go by the times that
  they were made at. With a page from before decisions, the decisions are lost.

## Working on it

    stet prove --thorough
    stet test --thorough --scripts      # needs Chromium too
    stet release                        # writes site/dist, which works in any folder of a static host

In `site/src/`, `rules/` has plain functions and their claims, `state/` has what the page remembers,
and `views/` has what it draws. Each file's tests and styles are beside it, and the longer proofs are in
`rules/proofs/`. Commit whatever `stet prove` saves in the top-level `proofs/`.

| To change | Start at |
|-|-|
| How long a file is, whether it's the session's, and what's played | `rules/recording.stet`, which `state/recordings.stet` applies |
| How two copies of a session merge | `rules/merging.stet`. Today's rule for who is who is in `relatives.stet`, and the older one in `namesakes.stet`. |
| The message about an opened file | `rules/receiving.stet` |
| The file's format | The table in `rules/exports.stet`. `rules/formats/` has a whole file in each format. |
| The helpers that tests share | `rules/helpers.tests`, `views/steps.tests`, and the top-level `test/support/` |

`travel.tests`, `decisions.tests`, `moves.tests` and `notes.tests` in `rules/` have the tests among three
devices. A spec function or a model that looks like the code that it checks stays apart from that code,
so that one slip can't change both.

The page uses Stet's look, data tables, dialogs, menus, tabs, toasts, shortcuts, file pickers, icons
and undo. It leaves out three parts that might seem to fit:

- `extra/zoomable` scales a picture both ways, and the timeline has to stretch only in time.
- Code, Compare and Feedback are links and not `widgets/tabs`, which would take the arrow keys that
  skip through the recording.
- The sheet's remarks are a list and not an `extra/data_table`. There's nothing to sort or select, and
  a list can run in columns, on fewer pages.
