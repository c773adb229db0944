# Reviews

## 9 January 2027, at b65c3d7

Two bugs were found, and neither is in the counting. "Dock Street" below is the text in TICKET.md.

### What was tried

All of it was on the built page, in Chromium.

- 615 generated sites of 1 to 5 floors, finished, under way, out of sequence and closed on some days, each
  typed untidily. They were compared with a separate model of README.md's rules, whole and with two dragged
  brushes: the causes, each trade's lost days, the pace setters, the table's first page and one day's
  daily record. A third of them were saved, and the text checked. Nothing differed.
- Files with a byte-order mark, other line ends, UTF-16, Latin-1, semicolons or quotes, and ones that were
  empty, cut short or written twice over. Odd names and dates, the years 0 and 9999, and one floor for one day.
- Two tabs, full storage, replacing the kept records, odd links, replays that shrink and grow under a brush,
  sorting the table, and the sliders by key and by mouse.
- 40 floors for 104 weeks, with long waits, 40,000 lines, or every other day closed. Each opened in under 2 s.

### Bugs

**1. A form that was left open erases records that another tab has since kept, with no warning.**

- Input: in tab A, open Dock Street and click "Edit records". In tab B, add `2026-12-31,closed` and
  `2027-01-04,4,Concrete`, and open the records. Go back to A, whose page now says "Counted up to Mon 4 Jan
  2027", with 33 floor-days wasted. Press "Open records" there, with or without adding a line first.
- Right answer: B's two lines are kept, or the foreman is told that they'll be lost. README.md says that a
  browser keeps one text for all of its tabs, and A is already showing figures from the newer one.
- What it did: A's field still held the older text, even after "Edit records" was clicked again, and that
  replaced the newer. The waste went back to 24, and both lines were gone from both tabs, from a reload and
  from "Save records". Nothing was said, and there's no way back.

**2. A brush that the page shows as cleared comes back in the next replay.** This is minor, since the
sliders and headings do name the weeks that are counted.

- Input: on Linden Court, under "What if…", set Joinery to 9 days a floor, and move the last week to 15.
  Click "Back to the records". The page shows all 13 weeks, "Clear brush" is disabled, and the address is
  `?site=3`. Set Joinery to 9 again.
- Right answer: weeks 1–24, with 255 floor-days for Joinery. README.md says that "a brush of every week also
  takes in the weeks that a replay adds". It's also what happens if the page is reloaded before the last step.
- What it did: weeks 1–15, with 169 floor-days for Joinery.

### For the owner to decide

These aren't counted as bugs. README.md gives the rule behind each of the first six, but any could hurt a user.

1. **Should a drying floor be "Site closed"?** The ticket says so, SPEC.md says that drying is never waste,
   and the page follows SPEC.md. With a floor's concrete done on 4 Jan 2027, the site closed from 5 to 8 Jan
   and wiring on 11 Jan, there are 0 closed floor-days to claim from the client. The ticket would give 4.
2. **Should a crew on two floors have its day on the lower alone?** On two floors, with concrete done on 4 and
   5 Jan 2027, the electricians work on both from 12 Jan and finish both on 15 Jan. Brush floor 2, and
   "Concrete set the pace" at 1.0 days a floor. Wiring, which was there for 4 days, has 0.0 and "No days here".
3. **Should an empty floor be traced back?** On 12 floors, Concrete takes 2 days a floor, Wiring 1 and
   Plaster 2, and each comes as soon as it can. If the electricians come 5 days late to floor 3, they're
   charged 15 + 5. The plasterers, who never missed a day that they could work, go from 0 + 0 to 35 + 0.
4. **Should a wait for drying, or over closed days, pass the blame up the line?** Here the electricians wait
   only for floor 2 to dry, and the concreters are charged with the plasterers' 4 blocked days. With 13 to
   15 Jan closed, the page shows a wait of 1 day, and still excuses all 4. Without the last `done`, all 4 go
   to Wiring, so a finding that's given out mid-job can be reversed by the next record.

       A,2
       2027-01-04,1,Concrete,done
       2027-01-11,1,Wiring,done
       2027-01-11,2,Concrete,done
       2027-01-12,1,Plaster,done
       2027-01-18,2,Wiring
       2027-01-19,2,Wiring
       2027-01-20,2,Wiring
       2027-01-21,2,Wiring,done

5. **Should the days before the daily records began be counted?** The form asks for the earlier trades' `done`
   lines. Give just those, with concrete done on 2 Nov 2026 and wiring on 20 Nov, and plaster from 23 Nov.
   Wiring is charged with 9 empty floor-days that it may have worked, and has a pace of 1.0 days a floor.
6. **Should replacing the kept records ask first?** Choosing another site's file replaces them at once, and
   for good unless they were saved.
7. **Should lines that were typed but not yet opened be kept?** Clicking a sample site drops them without a
   word, and "Save records" leaves them out while they're still on show in the field.
