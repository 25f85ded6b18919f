# Notes

## Rules that must always hold

1. I see the samples in the order that the drive took them: position i is the buffer's sample at
   (write index + i) modulo its length, with none lost or repeated.
2. The trigger is exactly at the drive's pre-trigger count, with samples before and after it.
3. Every amp value that I read is exactly sample × full scale ÷ 32768, and is never rounded. A
   phase's mean is exactly the mean of those values. It counts each of the phase's samples in the
   window once, and no other, so it's never below the lowest of them or above the highest.
4. No sample is larger in size than the peak that I'm shown for its capture, phase or window, and
   none there reaches it before its time. A window's peak is never passed off as the trip's.
5. A new trip's phase is never shown with a full scale, indexes or a sample period other than those
   that its file gave for it.
6. A window has exactly the capture's samples between its two times, each with the position, time
   and amps that it has in the whole capture. Every link leads to exactly the samples that it promises.
7. A rejected upload stores nothing. An accepted one is never lost, changed or listed twice.
8. Only a drive's own, current key can add a trip to it, and only a signed-in person can read one.
9. A removed admin can read and change nothing, and there's always an admin left. Removing a person
   never stops a drive's uploads, and loses no trip.
10. Sending a key form again never ends the key that it issued.
11. Signing in never takes me to another site.

## Other rules

### People

- Only an admin registers drives, changes their pre-trigger counts, issues or revokes keys, and adds or
  removes engineers. Nobody signs up by themselves. Every engineer sees every drive.
- Signing in on the form that a page or download showed leads to that address with its query, even
  after wrong passwords. A row's `#at-…` is lost, since a browser doesn't send it. Any other sign-in
  leads to the list, as does a form whose address isn't on this site. The form is the same whether or
  not the trip or drive exists.
- An admin who tries to remove themselves or a later admin gets 403, and People has a Remove button for
  exactly those whom the viewer can remove. A restart never changes who may remove whom. The admins who
  were added before there was this order count as added together, so only a newer one can remove them.
- A page or download that was on its way when its reader was removed is cut off within 30 s, and has
  nothing that was stored after the removal.

### Drives and their keys

- A drive's name has 1 to 64 letters, digits, hyphens or underscores, and its case matters. A drive
  can't be renamed or removed.
- The pre-trigger count is the drive's setting on this server, so an admin has to change it here when a
  drive is reconfigured. A new count applies only to later uploads, and none is ever shifted to fit.
- The key form issues a key only while the drive has the key that it had when the form was shown, or had
  none then and has none now, even if one was issued and revoked in between. Otherwise it gets 409 and
  changes nothing, and that page says that the key has changed and links to the drive's key page. A
  wrong password gets 403 either way, and a post with the password alone always issues a key.
- Revoke ends whichever key is current, however old its form is.

### Uploads

- A file that a drive has already stored gets its trip's id, even if it would be refused as a new file
  today, or the drive's quota is used up.
- A file that has all arrived is stored even if its drive hangs up, unless it has to wait over 30 s
  for its turn on a busy server.
- A file whose timing is uneven, but that has another flaw too, is refused for that other flaw.
- A file that nests more than 10,000 levels deep is rejected.
- Each drive's quota is 16 GiB of raw files, or 100,000 of them. A new key doesn't renew it.

### The list of trips

- Dates are in UTC.
- The list gives each trip's time of receipt, just before Zoom. That's when its file was first stored,
  so a repeat doesn't change it.
- The list's form offers both times for its order and dates, and keeps the choice. An empty `by` means
  `tripped`, and any value but that or `received` gets 400.

### Figures

- Amps and times are printed without trailing zeros, and times are measured from the trigger.
- A peak is shown without a sign, so a sample of -32768 gives a peak of exactly the full scale. If
  several phases reach it, the earliest sets its time.
- The comparison's peak, lowest, highest and mean are the window's, and a partial window's headings
  say so. "At the trigger" is given even if the trigger is outside the window.
- The comparison's last column is each phase's mean, in which currents keep their signs. It's a decimal
  with all of its digits if they end, such as `0` or `-1.25`. Its fraction, as in `-12.5 / 3`, has no
  rounded figure beside it.

### Windows and their links

- A window with every sample is the whole capture, however it was asked for. Any other is partial.
- Both pages of a partial window say which positions and times it covers, and give the trip's "Peak
  current" and the "Peak in this window". On the trip's page, each phase has both peaks too.
- The form for a window starts with the times of the first and last samples that are shown.
- A window of n samples has its middle at its first position plus half of n, rounded down. Both pages
  have these links, which stay on that kind of page, and leave out any that would change nothing:
  - Zoom in: half of n samples, rounded up, with the same middle.
  - Zoom out: 2n samples, with the same middle.
  - Earlier and Later: n samples, moved by half of n, rounded up.
  - Around the trigger and Around the peak: 200 samples, whose middle is the trigger or the trip's
    peak.
  - Whole capture.
- A link's window that overhangs the capture slides back in, and shrinks only if the capture is
  shorter.
- Links between the two pages and to the CSV keep the window. A link to a peak's or the trigger's row
  keeps it too if the row is inside, and otherwise opens the 200 samples around that row.

### Sketches

- A page's sketches share their axes, which span the window's samples and plus and minus its peak, or
  one Q15 step if that's 0. Dots mark the window's peaks, and the dashed line is only there if the
  trigger is inside. A lone sample is drawn in the middle.
- A window of over 1,000 samples is thinned for drawing, but keeps the lowest and highest sample in
  each column.
- A sketch's time axis has ticks at the multiples of the smallest step that gives at most 10, where a
  step is 1, 2 or 5 times a power of ten nanoseconds. Their labels are exact milliseconds, and never
  overlap or get clipped.
