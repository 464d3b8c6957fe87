# Reviews

## 2027-01-09, at commit 2906314

One bug was found. It's in notes, and none was found in matching, kappa, settling or shifting.

### What was tried

The built page was driven in Chromium with real clicks and keys, and with a separate store for each
device. Two earlier builds stood in for old tabs. No other browser was tried, and no video, only sound.

- **The proved rules,** on 40 random pairs of crowded records, each also swapped and relabeled. The
  CSV, the number of pairs, kappa and the number of runs agreed with a separate calculation.
- **Shifts:** odd numbers, keys while the form is open, a double click, there and back, past the
  recording's end, and 2,000 taps each over 24 hours. Outside the page, 6,000 random histories crossed
  shifts, corrections, decisions and files among three devices, and every decision kept its taps.
- **Files and storage:** files that were crossed, repeated, opened together, cut short or damaged, odd
  names, a full store, a reload straight after a tap, and a tab that was frozen or left and come back to.
- The sheet's print styles in dark mode, and a window 360 pixels wide.

Below, Ann and Bo have the taps of TICKET.md's case 1, after its shift, unless others are given.

### Bug: opening a file repeats a note's lines on the trainee's sheet

**Input.** Ann and Bo each have the session on their own device. On the moment at 0:50, Ann writes
"You stayed with her feeling." and Bo writes "It came close to advice." Both save a file, and then each
opens the other's. They swap files in that way once more, without touching the note.

**The right answer** is those two lines, once each. README.md says that two notes on one moment are
both kept "unless one already has each line of the other, as it is or carried on after a space", and
after the first swap each has both lines.

**What the page did.** It said "Merged the file, which had no new taps.", and Ann's sheet had:

    0:50  You stayed with her feeling.
          It came close to advice.
          It came close to advice.
          You stayed with her feeling.

It doubles with each swap, to 8 lines after the third and 16 after the fourth, on both devices.

**It also happens with no crossed files.** Ann writes two lines, "Good reflection." and "Slow down.",
and sends the file. Bo carries on the first, as "Good reflection. She opened up.", and sends it back. By
the same rule she should have just his two lines. Her sheet and its text download had four: her two,
and then his two.

### For the owner to decide

Each of these was seen, and none breaks a stated rule. The likeliest to hurt come first.

1. **A deleted note comes back on the sheet.** Ann writes "This was careless." and sends the file, and
   then deletes the note. Bo settles another moment and sends it back. She's told only "1 decision was
   updated.", and the note is on the trainee's sheet again. A note whose typo she had mended is there
   in both wordings. Should changes to notes travel, as changes to taps do?
2. **A saved file doesn't bring back deleted taps, and says that they're there.** Save a file, delete
   two of Bo's taps, reload, and open the file. The page says "Everything in that file was here
   already.", and Bo has four of the file's six taps. Removing Bo and opening it again does restore
   them, but nothing says so.
3. **Removing one of two kept records takes its decisions out of use, without a word.** Bo is 4 seconds
   late. Ann shifts him 4 seconds earlier and settles all four moments, while he shifts himself by 4.1.
   She opens his file, and removes "Bo" in favor of "Bo (2)". Compare goes from 4 of 4 settled to 0 of 4,
   with none set aside. The question before a removal mentions only taps.
4. **Two devices can give different sheets after a file is opened.** Ann sets the tolerance to 1.5
   seconds, settles 5 of 5 and sends the file. Bo, at 3 seconds, is told "5 decisions were updated.", and
   has 3 of 4 settled with 2 set aside. Nothing says that the tolerances differ.
5. **A shift doesn't mend the clock.** An observer who shifts partway through and codes on is out by
   the same amount again, and the form doesn't warn of it. And if the session knows its recording's
   length, a clock that started early stops early. With a length of 0:20, two taps that were made 2
   seconds apart after that were both at 0:20.0, which no shift can separate.
6. **A note stays behind when its moment is shifted.** It's under "Other notes", and the moment looks
   unwritten. If it's written again there, the sheet has both at 0:50.
7. **A tab that's still running an earlier page undoes settling.** With 4 of 4 settled and Bo then
   shifted 1.5 seconds, writing a note in the page from before shifts left 1 of 4, and shifting back
   didn't restore them. In the page from before decisions, writing a note left 0 of 4.
8. **Of two like taps at one instant, the wrong decision can survive.** One is settled as open, and the
   other as "Don't count it". If each device deletes a different one, or the page from before decisions
   deletes the first, opening the file can take the remark off a finished sheet without a word.
9. **A removed observer isn't quite "gone for good".** The session file still has the times and labels
   of those of their taps that were settled.

The limits that the owner has already accepted are as README.md gives them. Two tabs that tapped at the
same moment lost one observer's taps, the most pairs gave κ −0.33 for remarks 2.5 seconds apart, 399 of
400 showed as 100%, and a file with a damaged recording field opened.

## 2027-01-09, a second review, at commit 71f31d5

Two bugs were found, both in playing a recording that doesn't state its own length. Neither loses or
changes a tap. The bug in notes, above, hasn't been mended, and wasn't tried again.

### What was tried

The built page was driven in Chromium, in places that the first review didn't reach. No other browser
or real phone was tried.

- **Recordings,** in real time: WebM and MP4 video and MP4 sound from the browser's own recorder, MP3s
  of varying bit rate, and files that were renamed, cut short, unplayable or swapped while coding. A
  video's replay showed the picture for its time.
- **Keys and touch:** tapping with the focus on each of the coding screen's controls, after menus and
  dialogs, with Caps Lock and on the number pad. Also quick repeated clicks and touches, a held Enter,
  and notes that were typed fast or with a Japanese input method.
- **Long lists:** a four-page sheet printed to PDF had all 140 remarks and all 70 lines of a note.
  Paging through "Every tap" showed all 168 unmatched taps. With 150 sessions of 500 taps stored, the
  page loaded in 0.2 seconds, and a tap took 12 milliseconds.
- **Sessions:** deleting one that's open in another tab and restoring it from its file, resetting the
  sample and opening its file, and removing every observer.

### Bug 1: a longer recording with the same file name is cut off at the earlier one's length

**Input.** Record two WebM videos with the browser's `MediaRecorder` and `start(1000)`, which writes no
length in the file: a false start of 10 seconds, and the real take of 40. Each is called
`recording.webm`, in a folder of its own. In a new session, open the false start and let it play to its
end, without tapping. Then press "Change", open the real take, and play it from the top.

**The right answer** is that all 40 seconds can be played and coded, since that's the file that is open,
and no tap was made for the other. Under a different name, the same file does play on.

**What the page did.** It gave the length as 0:09, stopped there, and said "That's the end of the
recording. Hand over to the next observer". There was no warning. Skipping forward went no further, Play
went back to the start, and it was the same after a reload. So the observer is told that they've
finished, with three quarters of the role play uncoded. It's also the same if the false start has a tap.

### Bug 2: an MP3 that's longer than the browser first guesses keeps stopping, and is then called the wrong file

**Input.** A 15:00 MP3 of varying bit rate with no Xing header, whose length Chromium first puts at
14:33. This one is silent, and was made by hand:

    const frame = (index, kbps) => Buffer.concat([Buffer.from([255, 0xfb, index << 4 | 4, 0xc0])], 3 * kbps);
    const frames = Array.from({ length: 37500 }, (_, i) => i >= 2500 && i % 4 == 0 ? frame(8, 112) : frame(9, 128));
    fs.writeFileSync("week1.mp3", Buffer.concat(frames));

Open it in a new session, press Play, tap once, and let it run without skipping. (The first 14 minutes
were sped up for this review.) Tap again at the very end, and then watch that moment in Compare.

**The right answer** is that it plays through, that the last tap's moment can be watched, and that the
file isn't taken for another. The page itself recommends MP3. A 40-second file of this kind, first put
at 0:21, had the same stops and warning here, and played through unbroken in a plain `<video>`.

**What the page did.**

- It paused by itself at 14:33, without a word, and again every 3 seconds. Reaching the end took nine
  more presses of Play.
- For the tap at 14:59, which had just been made while playing this file, "Watch together" said "The
  recording ends before this moment." and played nothing.
- That dialog, the second observer's screen and a later visit all said "This doesn't seem to be
  “week1.mp3”, which the taps were made for." It was that very file.

### For the owner to decide

Each of these was seen, and none breaks a stated rule. The likeliest to hurt come first.

1. **The speed carries over to another session's clock.** Watch a moment of the sample at 1.5×, then
   make a session and code by the clock. A tap made 10 seconds in is at 0:15.0. The small button does
   say 1.5×, but the instruction is only to "press Play on both together". Against a recording at normal
   speed, every tap is out by a different amount, which no shift can mend. Should the clock start at 1×?
2. **"Use a clock instead" forgets which recording the taps were made for.** Open a wrong, longer file,
   get the warning, and press that button. The wrong file then opens with no warning, and after that
   the right one is warned against.
3. **A file that's warned against plays only as far as the session's length,** until "Use it anyway" is
   pressed. A 60-second file in a 40-second session stopped at 0:39 with "That's the end of the
   recording." README.md says only that such a file "can still be played".
4. **An MP3 that's shorter than the browser guesses misplaces a last tap.** A 30-second file was put at
   0:57, and the time jumped there as it ended. A tap just after the end was at 0:57.0, too far to match
   one made just before it. The wrong length is the browser's.
