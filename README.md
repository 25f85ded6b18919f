# Trip Snapshot Browser

An HTTP service that stores the circular Q15 current captures that motor drives upload when they
trip. Engineers browse the trips by drive and date, see each phase as a time-ordered table and a
sketch with its peak, zoom in on a window of time, compare the phases, and download the samples. Amps
are exact decimals, and are never rounded. So a mean whose decimal would never end is shown as the sum
of the currents over the number of samples, as in `12.5 / 3`.

## Running it

    stet build
    ADMIN_NAME=admin ADMIN_PASSWORD='a long password' tmp/main

Open http://127.0.0.1:8080 and sign in. Under **Drives**, register a drive with its pre-trigger
count and issue its upload key. Under **People**, add the engineers. `HOST` and `PORT` say where to
listen, and `DATA` is the folder for the data (`data` by default). Behind a proxy that does TLS, set
`STET_BEHIND_PROXY=https`, and put the server's names in `HOSTS`.

### Replacing an admin

If an admin has left or lost their password:

1. Restart with a new `ADMIN_NAME` and `ADMIN_PASSWORD`. The name can't be a current engineer's, or
   one that has been in `ADMIN_NAME` before, since such a name adds nobody and resets no password.
2. Sign in as the new admin, and remove the old one under **People**. Their sessions end at once and
   their password stops working. Starting with their name again doesn't bring them back.
3. Drives, trips, engineers and upload keys all go on working. So under **Drives**, issue again any
   key that the old admin may have copied, and give it to its drive at once, since that ends the old
   key. If they may know an engineer's password, as when they chose it, remove that engineer and add
   them again.

An admin can only remove the admins who were added before them, so one always remains.

## Uploading a capture

With `KEY` set to the key of a drive whose pre-trigger count is 2:

    curl http://127.0.0.1:8080/api/trips -H "Authorization: Bearer $KEY" --json '{
      "tripped_at": "2027-01-07T08:00:00Z", "sample_period_ns": 62500, "full_scale_amps": 50,
      "write_index": 3, "trigger_index": 0,
      "phases": [{"name": "U", "samples": [16384, -32768, 32767, 0, 1]},
                 {"name": "V", "samples": [8192, 2, -1, -8192, 0]}]}'

| Field | Meaning |
|-|-|
| `tripped_at` | When the drive tripped, in RFC 3339 |
| `sample_period_ns` | The time between samples, from 1 ns to 1 s |
| `full_scale_amps` | Above 0 and up to 100,000, with up to 9 decimal places. One with more, such as 47.29999923706055, is refused and never rounded |
| `write_index` | Where the drive would have written next, which holds the oldest sample |
| `trigger_index` | The buffer index of the trigger. It has to be the drive's pre-trigger count past the write index, and can't be the newest sample |
| `phases` | 1 to 6 buffers of one length, each with up to 262,144 samples from -32768 to 32767. Their names differ, and have 1 to 16 letters or digits |

A capture has one full scale. A phase may have a `full_scale_amps` too, but it has to be `null` or
the same number as the capture's. Otherwise the file gets 400, and if the value is a valid full scale,
the code is `uneven_full_scales` and the message names the first such phase.

A capture also has one timing. So the same goes for a phase's `write_index`, `trigger_index` and
`sample_period_ns`, with the code `uneven_timing`.

Fields under any other name are ignored, even `fullScaleAmps` or `writeIndex`. A phase that gives its
own full scale or timing that way is shown with the capture's, and nothing warns of it.

A new trip gets 201 and `{"id": …}`. The same file from the same drive gets 200 and the same id, so
it's safe to retry. A bad file gets 400 with an `error` code and a `message`, a bad key gets 401, and
a file over 16 MiB gets 413. A drive that has used up its quota gets 403 for bytes or 507 for files,
and a full disk is 507 too.

## Pages

| Address | What it has |
|-|-|
| `/trips?drive=pump&from=2027-01-01&to=2027-01-31` | Trips, newest first by the drive's clock. Each filter is optional, and both dates are included |
| `/trips?by=received&from=2027-01-07` | The same, but the order and dates go by when the server received each trip, which finds one from a drive whose clock is wrong. `by=tripped` is the default |
| `/trips/ID` | The peak and its time, a sketch of each phase, and every sample in time order |
| `/trips/ID/compare` | The phases on one sketch, with their peaks, ranges and means side by side |
| `/trips/ID/samples.csv` | The unwound samples, in Q15 and in amps |
| `/trips/ID/capture.json` | The file as it was uploaded |

### Zooming in

A trip's page, its comparison and its CSV take a window, as in `/trips/ID?from_ms=-0.2&to_ms=1.5`.
Both pages have a form for it, and links that zoom and move it. The raw file is always whole.

- The times are decimal milliseconds from the trigger, and both are included. A missing or empty one
  means that end of the capture, and they may reach past it.
- A time gets 400 if it isn't a number, is finer than a nanosecond, or is beyond ±1,000,000,000 ms.
  Extra zeros and an exponent are fine, as in `0.1000000` or `1e3`.
- A window with no sample gets 400, with the capture's first and last times.
- `around=trigger` gives the 200 samples around the trigger, unless a time is given too. The list of
  trips links to that.
- Rows keep their positions and times. A partial CSV has its first and last positions in its name, as
  in `pump-ID-1-3.csv`.

## Limits

- Each trip takes memory for as long as the server runs, whatever its capture's size, and trips can't
  be removed. **Allow 128 MB, plus 2 KB for each trip,** which is 330 MB for 100,000. A trip was
  measured at 1.2 to 1.6 KB of the server's limit, depending on the length of its drive's name.
- With too little memory, the largest uploads fail first, with 500, 503 or 507, and then small ones
  get 507. With 128 MB, the largest failed from as few as 40,000 trips, and small ones from about
  75,000. No accepted trip is lost, and restarting with more memory cures it. The limit is the
  container's or the machine's, unless you set one, as in `STET_MEMORY=512M`.
- One account may open any number of pages. An open page or CSV of the largest capture takes about
  3 MB until it has been sent. About 100 at once use up a server with 512 MB, and further ones get 503.
- Replies aren't padded to hide their timing. A server's first upload takes about 1 ms longer, so a
  drive could tell that none had tripped before it.

## How far it's checked

### Proved

The proofs cover the calculations, the changes to the stored data, and which routes need signing in.
They all stop at the same places:

- Reading a file or an address is only tested.
- So is putting the answers on a page, in a link or in the CSV. For example, peaks are proved right,
  but it's only tested that a window's peak is never shown as the trip's.
- They say that an answer is right, and not that one always comes. Printing amps, a time or a mean is
  also proved to finish without a crash.
- They assume that the server library does what it says, as when it finds a row or a caller's role.

| What's proved | What isn't |
|-|-|
| **Unwinding.** In every phase, position i has the buffer's sample at (write index + i) modulo its length. The trigger lands at the pre-trigger count, with samples on both sides. A capture is unwound if its phases and indexes follow the rules for uploads, and otherwise refused (src/capture.stet). | The reason that's given for a refusal is only tested. |
| **Full scale.** A new capture keeps the full scale that its file gave, and is refused if a phase gives another (src/capture.stet). | Early versions ignored a phase's own full scale. A trip that they stored still shows that phase at the capture's, so its amps can be wrong. |
| **Timing.** Each phase of a new capture is unwound by the indexes that its file gave for it, and has the sample period that it gave. A file is refused if a phase's own differ from the capture's (src/capture.stet). | Earlier versions ignored a phase's own timing. A trip that they stored still shows that phase with the capture's, so its order and times can be wrong. |
| **Amps and times.** A sample's amps are printed as exactly sample × full scale ÷ 32768. Its time is exactly its distance from the trigger times the sample period. Neither has needless zeros (src/amps.stet, src/capture.stet, src/decimals.stet). | Dates are only tested. |
| **Windows.** A window has exactly the samples between its two times, and is refused as empty only if there are none (src/window.stet). | |
| **Moving a window.** Each link that zooms or moves picks the samples that NOTES.md promises, as nearly as the capture's ends allow. Zooming in adds no sample, zooming out loses none, and Earlier and Later skip none. A link to a row picks a window with that row. Asking for a window's first and last times gives that same window (src/window.stet). | |
| **Peaks.** A peak is the largest absolute sample, at the first position that reaches it. That holds for one phase or all, in a window or a whole capture (src/peak.stet). | The comparison's lowest and highest currents are only tested. |
| **Means.** A phase's mean counts each of its samples in the window once, and no other. It's never below the lowest of them or above the highest. It's printed exactly, as a decimal or a fraction (src/mean.stet). | It's only tested that a fraction is used just where the decimal would never end. |
| **Sketches.** Every point is within the axes. A long sketch is thinned, but stays in time order and keeps its first and last samples. Thinning hides no spike: within a column's width of each sample, it keeps one as high and one as low. Nothing is thinned unless there are more samples than columns. A time axis has at most 10 ticks, all within it (src/sketch.stet, src/ticks.stet). | The drawing itself is only tested: its coordinates, its 1,000 columns, and which ticks it has. |
| **Storing an upload.** A new file becomes a trip of its drive, unwound at that drive's pre-trigger count. A repeat, which is a file with the same hash from the same drive, finds the existing trip. A repeat or a refusal changes no drive or trip. This step refuses no valid capture whose key is accepted (src/uploads.stet). | The rest of an upload is only tested: the limits on size and quota, the status and id in the reply, and that the raw file is kept unchanged, or deleted after a refusal. So is recognizing a repeat of an old file that can no longer be read. |
| **Opening a trip.** A stored trip's id finds that trip and its own samples (src/state.stet). | Finding its raw file is only tested. |
| **Stored trips.** A trip is stored together with its samples, and no route edits or removes either. Its length, full scale and peak match those samples, and its trigger is at its drive's pre-trigger count at that time. Its time of receipt is the server's (src/state.stet). | Trips that an earlier version stored aren't checked again. |
| **Drives.** Only an admin registers a drive or changes its pre-trigger count, and nobody removes one. No route adds a trip without passing the check of its drive's key (src/state.stet). | It's only tested that this check accepts the drive's own, current key, and no other. |
| **Admins.** Given the list of people, the rank that's chosen for a new admin is above all of theirs (src/people.stet). | It's only tested that they get this rank, and can then remove just the engineers and earlier admins. |
| **Signing in.** Every route needs a sign-in or a key, apart from `/`, `/login` and `/healthz`. A route that changes anything is for admins, apart from uploading, signing in or out, and changing your password (src/main.stet). | It's only tested that a drive's key opens no page, and that a new engineer isn't an admin. The proof leaves out `/healthz`, which changes nothing. |

### Checked at run time

The rules in src/state.stet also guard every change, and a unique index refuses a second trip with
the same drive and hash. A value that's read from a request is checked against its type's limits.

### Only tested

- Reading the JSON, and that the list, the trip's page, the comparison, the sketches and the CSV put
  the right values in the right places. src/model.tests compares them with a plain model, on
  generated captures of up to 303 samples and windows of them, along with their links and ticks.
  test/largest.py checks the largest capture's table, peaks, means and downloads against Python's
  decimals, on the built server, both whole and in two windows.
- Reading a window's times, and that a bad or empty window gets 400.
- That ticks' labels don't overlap or get clipped, if no character is wider than 0.65 of the font's
  size.
- That slow readers of the largest capture hold up nobody, on a server with 128 MB of memory.
- The memory to allow for each trip, and that a restart with that much cures a full server.
  slow/memory.py checks those, and is only run by hand.
- That a bad file gets 400, whether it's generated, damaged, deeply nested or as large as is allowed.
- The list's order and filters, by either time, and how dates are shown.
- Signing in, issuing and revoking keys, and which pages an engineer or a drive may open.
- That signing in leads back to the address that was opened, and never to another site.
- That a key form that's out of date, or is sent again or several times at once, ends no key.
- Who may remove whom, and who has a Remove button. That a removed person is shut out, that an admin
  remains, and that drives go on uploading. src/people_model.tests compares these with a plain list,
  over generated restarts and removals.
- That admins and trips from the first release's data still work. The tests use a stand-in that saves
  what that release did.
- That neither a stranger nor another drive can tell from a reply that a drive has tripped. That
  leaves out how long a reply takes, which also shows in a new trip's id.
- That a rejected upload leaves no file behind, whether it's bad, too large, without the right key,
  past its quota or on a full disk. The quotas are tested at a smaller size.
- That an accepted upload survives crashes, power loss and a full disk, and that a busy server stores
  a whole file whose drive has hung up.
