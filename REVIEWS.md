# Reviews

## 2027-01-07, at b035391

**I found no bug.** I tried these on the built server, and read the pages as text, with no browser:

- **Values.** 260 random captures of 3 to 262,144 samples, with ties and extreme full scales and
  periods, and 2,080 windows of them. The comparison's peaks, ranges, means and links matched exact
  fractions in Python, as did the table and CSV of a sample of those windows. By the SVG's numbers,
  sketches kept their extremes, and ticks' labels didn't collide.
- **Odd input.** Years 0 to 9999, time zones, exponents, repeated fields, a byte-order mark, deep
  nesting, badly written window times, and files of 16 MiB and one byte more.
- **Repeats.** 5,000 files, each sent twice at once, most with the same time. After a kill, the list
  had each trip once, under every filter that I tried.
- **Access.** A stranger, an engineer and a drive's key on the pages and the admins' forms, posts from
  another site, four keys issued at once, a key revoked during an upload, an admin removed during a
  change, and a reader removed during a download.
- **Load and restarts.** 24 of the largest uploads at once, with 128 MB, 512 MB and no limit on
  memory, and kills during uploads. Also slow uploads and downloads, and drives that hang up. No
  accepted trip was lost or doubled. At 512 MB, downloads got 503 once 101 were paused, as README.md
  says, and uploads still worked.
- **Damaged data.** With bytes changed or cut from its files, the server refused to start, gave an
  error for that trip, or was unaffected. It never showed wrong values.

I didn't fill a disk or a drive's quota.

### For the owner to decide

README.md or NOTES.md allows each of these, but they could hurt an engineer. The worst is first.
"The example" is the file in README.md.

1. **An old trip can show wrong amps, with no warning.** With the build at 82d5ff1, I uploaded the
   example with `"full_scale_amps": 5` in its second phase. Today's build shows that phase's 8192 as
   12.5 A, where its sensor saw 1.25 A, and its new mean is ten times too large as well. You chose to
   leave such trips as they are. Should their pages carry a warning?
2. **A phase's own indexes are ignored.** The example with `"write_index": 1, "trigger_index": 3` in
   phase V gets 201, and V is unwound by the capture's indexes. It shows 12.5 A at the trigger, where
   its own give -12.5 A. A phase's `sample_period_ns` is ignored too. You chose to ignore unknown
   fields. Should these three be refused if they differ, as a phase's full scale is?
3. **A retry whose bytes differ is a second trip.** The example, and then the example with a newline
   after it, get 201 and two ids. The list has two rows that look the same, and neither can be
   removed. That matters if a drive builds its file again for each try.
4. **A wrong clock hides a trip.** One with `"tripped_at": "1970-01-01T00:00:05Z"` is listed last, and
   not under today's date. Only its own page says when it was received. Should the list say so too?
5. **A refused trip is lost unless its drive keeps it.** A trigger one sample away from the server's
   pre-trigger count gets 400, as does a full scale of 47.29999923706055. You chose both. No page
   tells anyone that a drive's uploads are being refused.

The question in NOTES.md about means is still open. The example with `to_ms=0` gives U a mean of
`25.00152587890625 / 3`, which is exact, but hard to compare with zero at a glance.

## 2027-01-07, at 020d070

**I found no bug.** I looked where the review above didn't, on the built server:

- **Quotas, at their real sizes.** One drive stored exactly 100,000 files, and another exactly 16 GiB,
  with uploads racing at each limit. After that a new file was refused and left nothing, a repeat got
  its id, and other drives could upload. That held after a kill, and with a new key.
- **Failing writes.** With a limit on the size of the server's files standing in for a full disk,
  uploads got 507 and left nothing. They worked again without a restart, and no accepted trip was lost.
- **Years of data.** A list of 100,000 trips, around midnight and 1970 in four time zones, had the
  right trips in order, in half a second. A list that was read during uploads skipped and repeated none.
  1,000 of the largest captures were stored, and their comparisons opened on 128 MB after a kill.
- **Upgrading.** Real data from the first release (3b815f1) kept its CSVs, ids, key and sessions, and a
  new admin could remove its admins. A second server on the same folder refused to start.
- **Changes and people.** 3,000 uploads while the pre-trigger count kept changing, 300 drives, odd
  names and passwords, changing a password, signing out, and a bad `ADMIN_PASSWORD`.
- **How files travel.** A proxy's headers, HTTP/1.0, chunks, uploads that stall or are cut short, a
  resumed download, and a stop during one, which the client saw as an error. Also leap seconds, and
  files with a million unknown fields or 400,000 phases.

I didn't try a browser, a disk that was really full, or a backup, whose tool wasn't installed.

### For the owner to decide

The five gaps above are still open. These are new, and nothing in the documents rules them out. The
worst is first.

6. **A phase's full scale under another name is ignored.** The example with `"fullScaleAmps": 5` or
   `"full_scale": 5` in phase V gets 201, so V is taken at 50 A. You chose to ignore unknown fields,
   as in gap 2. Should a phase's unknown fields be refused?
7. **Sending the key form again stops a drive's uploads.** The page with a new key is the form's own
   reply, so reloading it sends the form again. That issues another key, and the one that was just
   given to the drive gets 401. As in gap 5, no page shows that. Should a repeat be refused?
8. **Trips fill the server's memory, and can't be removed.** With 128 MB, the largest upload worked at
   60,000 trips and got 500 at 80,000. At 100,000, which is one drive's quota, it got 503, as did its
   comparison. At about 108,000, small uploads got 507 too. No accepted trip was lost, and a restart
   with 512 MB cured it. Should README.md's "Limits" say to allow about 1 KB for each trip?
9. **An indented file can be too large, though its capture isn't.** Three phases of 262,144 random
   samples, indented by four spaces, come to 18 MB and get 413. A gzipped file gets 400. Should
   README.md tell a drive's maker to send compact JSON?
10. **When the store can't be written, nobody can sign in.** Signing in got 507, so only those who
    were already signed in could read trips.
11. **A link to a window is lost at sign-in.** An engineer who opens `/trips/ID?from_ms=0` while signed
    out is sent to the list of trips after signing in, and has to open the link again.

## The owner's answers, 2027-01-07

Gaps 2, 4, 7 and 11 are mended, and README.md's "Limits" answers gap 8. The other gaps stay as built,
and so does a mean's exact fraction.
