# Reviews

## 2027-01-07, at b035391

**I found no bug.** I tried these on the built server, and read the pages as text, with no browser:

- **Values.** 260 random captures of 3 to 262,144 samples, with ties and extreme full scales and
  periods, and 2,080 windows of them. The comparison's peaks, ranges, means and links matched exact
  fractions in Python, as did the table and CSV of a sample of those windows. By the SVG's numbers,
  sketches kept their extremes, and ticks' labels didn't collide.
- **Odd input.** Years 0 to 9999, time zones, exponents, repeated fields, a byte-order mark, deep
  nesting, badly written window times, and files of 16 MiB and one byte more.
- **Repeats.** 5,000 files, each sent twice at once, most with the same time. After a kill, the list
  had each trip once, under every filter that I tried.
- **Access.** A stranger, an engineer and a drive's key on the pages and the admins' forms, posts from
  another site, four keys issued at once, a key revoked during an upload, an admin removed during a
  change, and a reader removed during a download.
- **Load and restarts.** 24 of the largest uploads at once, with 128 MB, 512 MB and no limit on
  memory, and kills during uploads. Also slow uploads and downloads, and drives that hang up. No
  accepted trip was lost or doubled. At 512 MB, downloads got 503 once 101 were paused, as README.md
  says, and uploads still worked.
- **Damaged data.** With bytes changed or cut from its files, the server refused to start, gave an
  error for that trip, or was unaffected. It never showed wrong values.

I didn't fill a disk or a drive's quota.

### For the owner to decide

README.md or NOTES.md allows each of these, but they could hurt an engineer. The worst is first.
"The example" is the file in README.md.

1. **An old trip can show wrong amps, with no warning.** With the build at 82d5ff1, I uploaded the
   example with `"full_scale_amps": 5` in its second phase. Today's build shows that phase's 8192 as
   12.5 A, where its sensor saw 1.25 A, and its new mean is ten times too large as well. You chose to
   leave such trips as they are. Should their pages carry a warning?
2. **A phase's own indexes are ignored.** The example with `"write_index": 1, "trigger_index": 3` in
   phase V gets 201, and V is unwound by the capture's indexes. It shows 12.5 A at the trigger, where
   its own give -12.5 A. A phase's `sample_period_ns` is ignored too. You chose to ignore unknown
   fields. Should these three be refused if they differ, as a phase's full scale is?
3. **A retry whose bytes differ is a second trip.** The example, and then the example with a newline
   after it, get 201 and two ids. The list has two rows that look the same, and neither can be
   removed. That matters if a drive builds its file again for each try.
4. **A wrong clock hides a trip.** One with `"tripped_at": "1970-01-01T00:00:05Z"` is listed last, and
   not under today's date. Only its own page says when it was received. Should the list say so too?
5. **A refused trip is lost unless its drive keeps it.** A trigger one sample away from the server's
   pre-trigger count gets 400, as does a full scale of 47.29999923706055. You chose both. No page
   tells anyone that a drive's uploads are being refused.

The question in NOTES.md about means is still open. The example with `to_ms=0` gives U a mean of
`25.00152587890625 / 3`, which is exact, but hard to compare with zero at a glance.
