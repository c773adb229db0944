# Reviews

## 9 January 2027, at b65c3d7

Two bugs were found, and neither is in the counting. "Dock Street" below is the text in TICKET.md.

### What was tried

All of it was on the built page, in Chromium.

- 615 generated sites of 1 to 5 floors, finished, under way, out of sequence and closed on some days, each
  typed untidily. They were compared with a separate model of README.md's rules, whole and with two dragged
  brushes: the causes, each trade's lost days, the pace setters, the table's first page and one day's
  daily record. A third of them were saved, and the text checked. Nothing differed.
- Files with a byte-order mark, other line ends, UTF-16, Latin-1, semicolons or quotes, and ones that were
  empty, cut short or written twice over. Odd names and dates, the years 0 and 9999, and one floor for one day.
- Two tabs, full storage, replacing the kept records, odd links, replays that shrink and grow under a brush,
  sorting the table, and the sliders by key and by mouse.
- 40 floors for 104 weeks, with long waits, 40,000 lines, or every other day closed. Each opened in under 2 s.

### Bugs

**1. A form that was left open erases records that another tab has since kept, with no warning.**

- Input: in tab A, open Dock Street and click "Edit records". In tab B, add `2026-12-31,closed` and
  `2027-01-04,4,Concrete`, and open the records. Go back to A, whose page now says "Counted up to Mon 4 Jan
  2027", with 33 floor-days wasted. Press "Open records" there, with or without adding a line first.
- Right answer: B's two lines are kept, or the foreman is told that they'll be lost. README.md says that a
  browser keeps one text for all of its tabs, and A is already showing figures from the newer one.
- What it did: A's field still held the older text, even after "Edit records" was clicked again, and that
  replaced the newer. The waste went back to 24, and both lines were gone from both tabs, from a reload and
  from "Save records". Nothing was said, and there's no way back.

**2. A brush that the page shows as cleared comes back in the next replay.** This is minor, since the
sliders and headings do name the weeks that are counted.

- Input: on Linden Court, under "What if…", set Joinery to 9 days a floor, and move the last week to 15.
  Click "Back to the records". The page shows all 13 weeks, "Clear brush" is disabled, and the address is
  `?site=3`. Set Joinery to 9 again.
- Right answer: weeks 1–24, with 255 floor-days for Joinery. README.md says that "a brush of every week also
  takes in the weeks that a replay adds". It's also what happens if the page is reloaded before the last step.
- What it did: weeks 1–15, with 169 floor-days for Joinery.

### For the owner to decide

These aren't counted as bugs. README.md gives the rule behind each of the first six, but any could hurt a user.

1. **Should a drying floor be "Site closed"?** The ticket says so, SPEC.md says that drying is never waste,
   and the page follows SPEC.md. With a floor's concrete done on 4 Jan 2027, the site closed from 5 to 8 Jan
   and wiring on 11 Jan, there are 0 closed floor-days to claim from the client. The ticket would give 4.
2. **Should a crew on two floors have its day on the lower alone?** On two floors, with concrete done on 4 and
   5 Jan 2027, the electricians work on both from 12 Jan and finish both on 15 Jan. Brush floor 2, and
   "Concrete set the pace" at 1.0 days a floor. Wiring, which was there for 4 days, has 0.0 and "No days here".
3. **Should an empty floor be traced back?** On 12 floors, Concrete takes 2 days a floor, Wiring 1 and
   Plaster 2, and each comes as soon as it can. If the electricians come 5 days late to floor 3, they're
   charged 15 + 5. The plasterers, who never missed a day that they could work, go from 0 + 0 to 35 + 0.
4. **Should a wait for drying, or over closed days, pass the blame up the line?** Here the electricians wait
   only for floor 2 to dry, and the concreters are charged with the plasterers' 4 blocked days. With 13 to
   15 Jan closed, the page shows a wait of 1 day, and still excuses all 4. Without the last `done`, all 4 go
   to Wiring, so a finding that's given out mid-job can be reversed by the next record.

       A,2
       2027-01-04,1,Concrete,done
       2027-01-11,1,Wiring,done
       2027-01-11,2,Concrete,done
       2027-01-12,1,Plaster,done
       2027-01-18,2,Wiring
       2027-01-19,2,Wiring
       2027-01-20,2,Wiring
       2027-01-21,2,Wiring,done

5. **Should the days before the daily records began be counted?** The form asks for the earlier trades' `done`
   lines. Give just those, with concrete done on 2 Nov 2026 and wiring on 20 Nov, and plaster from 23 Nov.
   Wiring is charged with 9 empty floor-days that it may have worked, and has a pace of 1.0 days a floor.
6. **Should replacing the kept records ask first?** Choosing another site's file replaces them at once, and
   for good unless they were saved.
7. **Should lines that were typed but not yet opened be kept?** Clicking a sample site drops them without a
   word, and "Save records" leaves them out while they're still on show in the field.

## 9 January 2027, again, at 3ee7a13

No new bug was found. The code hasn't changed since the review above, so its two bugs and seven questions
still stand.

### What was tried

This looked where the last review didn't, on the built page in Chromium. No other browser was tried.

- About 3,000 random clicks, drags and keys, over the samples, random sites, replays and generated records of
  up to 40 floors. After each, the chart's shading was counted, and compared with the causes, each trade's
  floor-days, the bars along its edges, the tower, the readout, the picked-out trade, the headline's empty
  share and whichever page of the table was showing. At 119 of those points the address was opened in a new
  tab. Nothing differed, and nothing crashed.
- Emulated touch at a phone's size: taps, drags on each part of the chart, scrolling past it, and a second
  finger during a drag. Escape and the right button during a mouse drag, and the order of the Tab key.
- Dropping a file, two files, a picture and a folder on the form. Choosing a refused file again once it was
  mended, and finding a refused line 1,612 by the field's numbers. Saving under odd site names.
- Five time zones, three locales, Back and Forward, storage that's blocked, and coming back to a page after
  another tab had changed its records.
- Dark mode, high contrast and printing. Dragging and playing 40 floors for 104 weeks, and drawing them 360
  pixels wide. `stet test --js` passes too.
- A foreman's likely slips: a missing `done`, a trade that a floor doesn't need, and a wrong year.

### For the owner to decide

These go on from the seven above. The first four follow README.md's rules, but each can blame the wrong trade
or inflate the waste with no warning.

8. **Should a closed day cost a crew its excuse?** Below, the electricians wait for floor 2 and come on the
   first day that they can, after a closed Monday. They're charged 0 + 4, and Concrete 0 + 9. Take out the
   closed line and move their four days one earlier, and they're charged nothing, and Concrete 0 + 13. The
   ticket asks for excuses to be judged as if the site had been open, but README.md's examples of that limit
   don't include losing the whole excuse.

       A,2
       2027-01-04,1,Concrete,done
       2027-01-11,1,Wiring,done
       2027-01-12,1,Plaster,done
       2027-01-18,2,Concrete,done
       2027-01-25,closed
       2027-01-26,2,Wiring
       2027-01-27,2,Wiring
       2027-01-28,2,Wiring
       2027-01-29,2,Wiring,done

9. **Should the page point out a floor that later trades have finished over a missing `done`?** Save Linden
   Court, and take `,done` off floor 1's wiring. Wiring goes from 0 + 0 to 33 + 0 and replaces Plaster as the
   trade most waited for, though the other five trades finished that floor. Take it off floor 1's plaster
   instead, and "Plaster set the pace" becomes "No trade was slower than the rest", since the plasterers' days
   off site all move to that floor. A floor that needs no screed does the like: Screed gets 40 + 3.
10. **Should a date in the future, or far from the rest, be queried?** Add `2026-01-05,3,Wiring` to Dock Street,
    meaning 2027. It opens, and most days were lost waiting for Concrete, 0 + 239, where the right year gives
    0 + 0. Add `2027-12-31,3,Wiring`, meaning 2026, and 809 floor-days are wasted, nearly all of them still to
    come. The chart does stretch to a year in both cases.
11. **Should concreters be "off site" while the floor below is drying?** They pour floor 1 on 4 Jan 2027, and
    floor 2 on 11 Jan, as soon as floor 1 is dry. Wiring takes 11 and 12 Jan on floor 1. The 4 days of drying
    count as the concreters' own, so "Concrete set the pace", at 3.0 days a floor against Wiring's 2.0. If a
    floor can't be poured on a wet one, that's against the spirit of SPEC.md's last rule.
12. **Should the shading survive printing and high contrast?** In a print without background graphics, and in
    forced colors, the chart's shading, the key's swatches and all the bars are blank. The lines and figures
    remain. A foreman may well print the closed days for the client.
13. **Should a brush be dropped when another tab replaces the records?** Brush floors 3–4 and weeks 5–6 of Dock
    Street, and open a site of two floors and one week in another tab. The first tab shows the new site with
    floor 2 brushed, which nobody chose. Its headings do say so.

Question 7 has one more case. Choosing a file that's then refused replaces the lines typed in the field, and
Undo doesn't bring them back.
