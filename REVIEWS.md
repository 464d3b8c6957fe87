# Reviews

## 2027-01-09, at commit 2906314

One bug was found. It's in notes, and none was found in matching, kappa, settling or shifting.

### What was tried

The built page was driven in Chromium with real clicks and keys, and with a separate store for each
device. Two earlier builds stood in for old tabs. No other browser was tried, and no video, only sound.

- **The proved rules,** on 40 random pairs of crowded records, each also swapped and relabeled. The
  CSV, the number of pairs, kappa and the number of runs agreed with a separate calculation.
- **Shifts:** odd numbers, keys while the form is open, a double click, there and back, past the
  recording's end, and 2,000 taps each over 24 hours. Outside the page, 6,000 random histories crossed
  shifts, corrections, decisions and files among three devices, and every decision kept its taps.
- **Files and storage:** files that were crossed, repeated, opened together, cut short or damaged, odd
  names, a full store, a reload straight after a tap, and a tab that was frozen or left and come back to.
- The sheet's print styles in dark mode, and a window 360 pixels wide.

Below, Ann and Bo have the taps of TICKET.md's case 1, after its shift, unless others are given.

### Bug: opening a file repeats a note's lines on the trainee's sheet

**Input.** Ann and Bo each have the session on their own device. On the moment at 0:50, Ann writes
"You stayed with her feeling." and Bo writes "It came close to advice." Both save a file, and then each
opens the other's. They swap files in that way once more, without touching the note.

**The right answer** is those two lines, once each. README.md says that two notes on one moment are
both kept "unless one already has each line of the other, as it is or carried on after a space", and
after the first swap each has both lines.

**What the page did.** It said "Merged the file, which had no new taps.", and Ann's sheet had:

    0:50  You stayed with her feeling.
          It came close to advice.
          It came close to advice.
          You stayed with her feeling.

It doubles with each swap, to 8 lines after the third and 16 after the fourth, on both devices.

**It also happens with no crossed files.** Ann writes two lines, "Good reflection." and "Slow down.",
and sends the file. Bo carries on the first, as "Good reflection. She opened up.", and sends it back. By
the same rule she should have just his two lines. Her sheet and its text download had four: her two,
and then his two.

### For the owner to decide

Each of these was seen, and none breaks a stated rule. The likeliest to hurt come first.

1. **A deleted note comes back on the sheet.** Ann writes "This was careless." and sends the file, and
   then deletes the note. Bo settles another moment and sends it back. She's told only "1 decision was
   updated.", and the note is on the trainee's sheet again. A note whose typo she had mended is there
   in both wordings. Should changes to notes travel, as changes to taps do?
2. **A saved file doesn't bring back deleted taps, and says that they're there.** Save a file, delete
   two of Bo's taps, reload, and open the file. The page says "Everything in that file was here
   already.", and Bo has four of the file's six taps. Removing Bo and opening it again does restore
   them, but nothing says so.
3. **Removing one of two kept records takes its decisions out of use, without a word.** Bo is 4 seconds
   late. Ann shifts him 4 seconds earlier and settles all four moments, while he shifts himself by 4.1.
   She opens his file, and removes "Bo" in favor of "Bo (2)". Compare goes from 4 of 4 settled to 0 of 4,
   with none set aside. The question before a removal mentions only taps.
4. **Two devices can give different sheets after a file is opened.** Ann sets the tolerance to 1.5
   seconds, settles 5 of 5 and sends the file. Bo, at 3 seconds, is told "5 decisions were updated.", and
   has 3 of 4 settled with 2 set aside. Nothing says that the tolerances differ.
5. **A shift doesn't mend the clock.** An observer who shifts partway through and codes on is out by
   the same amount again, and the form doesn't warn of it. And if the session knows its recording's
   length, a clock that started early stops early. With a length of 0:20, two taps that were made 2
   seconds apart after that were both at 0:20.0, which no shift can separate.
6. **A note stays behind when its moment is shifted.** It's under "Other notes", and the moment looks
   unwritten. If it's written again there, the sheet has both at 0:50.
7. **A tab that's still running an earlier page undoes settling.** With 4 of 4 settled and Bo then
   shifted 1.5 seconds, writing a note in the page from before shifts left 1 of 4, and shifting back
   didn't restore them. In the page from before decisions, writing a note left 0 of 4.
8. **Of two like taps at one instant, the wrong decision can survive.** One is settled as open, and the
   other as "Don't count it". If each device deletes a different one, or the page from before decisions
   deletes the first, opening the file can take the remark off a finished sheet without a word.
9. **A removed observer isn't quite "gone for good".** The session file still has the times and labels
   of those of their taps that were settled.

The limits that the owner has already accepted are as README.md gives them. Two tabs that tapped at the
same moment lost one observer's taps, the most pairs gave κ −0.33 for remarks 2.5 seconds apart, 399 of
400 showed as 100%, and a file with a damaged recording field opened.
