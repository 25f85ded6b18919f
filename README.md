# Trip Snapshot Browser

When a motor drive trips, it keeps its last current samples in a circular buffer, as signed Q15
values. This HTTP service takes that capture from the drive, puts its samples in time order, and
stores it. Maintenance engineers then find the trip by its drive and date, and see each phase as a
table and a sketch with its peak. They can zoom in on a window of time, compare the phases, and
download the samples.

Amps are exact decimals, and are never rounded. So a mean whose decimal would never end is shown as
the sum of the currents over the number of samples, as in `12.5 / 3`.

**An old trip's amps or timing can be wrong, and its page doesn't say so.** Earlier versions ignored
a full scale, indexes or a sample period that a phase gave for itself. A trip that they stored still
shows that phase with the capture's, so its amps, its order and its times can be wrong. If in doubt,
download the trip's raw file, and see whether a phase has values of its own.

## A first trip

Run these commands in one shell, from the project's top. They need `curl`, and port 8080 to be free.
The first ones build the server, and start it on an empty folder of data, with its log in tmp/log.

    stet build
    DATA=$(mktemp -d) ADMIN_NAME=admin ADMIN_PASSWORD=a-long-password tmp/main > tmp/log 2>&1 &
    URL=http://127.0.0.1:8080
    curl -s -o /dev/null --retry 5 --retry-connrefused $URL/healthz

Sign in as the admin, register a drive called `pump`, and issue its upload key. The drive's
pre-trigger count is 2, which means that its captures have two samples before the trigger.

    curl -s -c tmp/cookies $URL/login -d name=admin -d password=a-long-password
    curl -s -b tmp/cookies $URL/drives -d name=pump -d pre_trigger=2
    KEY=$(curl -s -b tmp/cookies $URL/drives/pump/key -d password=a-long-password |
      sed -n 's/.*id="key">\([^<]*\)<.*/\1/p')

Upload a capture as the drive would, and download that trip's samples.

    ID=$(curl -s $URL/api/trips -H "Authorization: Bearer $KEY" -H 'Content-Type: application/json' -d '{
      "tripped_at": "2027-01-07T08:00:00Z", "sample_period_ns": 62500, "full_scale_amps": 50,
      "write_index": 3, "trigger_index": 0,
      "phases": [{"name": "U", "samples": [16384, -32768, 32767, 0, 1]},
                 {"name": "V", "samples": [8192, 2, -1, -8192, 0]}]}' | cut -d '"' -f 4)
    curl -s -b tmp/cookies $URL/trips/$ID/samples.csv

The last command prints this. Each phase starts at the write index, and the trigger is at position 2.

    position,offset_ms,U_q15,U_amps,V_q15,V_amps
    0,-0.125,0,0,-8192,-12.5
    1,-0.0625,1,0.00152587890625,0,0
    2,0,16384,25,8192,12.5
    3,0.0625,-32768,-50,2,0.0030517578125
    4,0.125,32767,49.99847412109375,-1,-0.00152587890625

To see the trip's pages, open http://127.0.0.1:8080 and sign in. Then stop the server with `kill $!`.

## Browsing trips

Each of these pages needs a sign-in.

| Address | What it has |
|-|-|
| `/trips?drive=pump&from=2027-01-01&to=2027-01-31` | Trips, newest first by the drive's clock. Each filter is optional, and both dates are included |
| `/trips?by=received&from=2027-01-07` | The same, but the order and dates go by when the server received each trip, which finds one from a drive whose clock is wrong. `by=tripped` is the default |
| `/trips/ID` | The peak and its time, a sketch of each phase, and every sample in time order |
| `/trips/ID/compare` | The phases on one sketch, with their peaks, ranges and means side by side |
| `/trips/ID/samples.csv` | The unwound samples, in Q15 and in amps |
| `/trips/ID/capture.json` | The file as it was uploaded |

### Zooming in

A trip's page, its comparison and its CSV take a window, as in `/trips/ID?from_ms=-0.2&to_ms=1.5`.
Both pages have a form for it, and links that zoom and move it. The raw file is always whole.

- The times are decimal milliseconds from the trigger, and both are included. A missing or empty one
  means that end of the capture, and they may reach past it.
- A time gets 400 if it isn't a number, is finer than a nanosecond, or is beyond ±1,000,000,000 ms.
  Extra zeros and an exponent are fine, as in `0.1000000` or `1e3`.
- A window with no sample gets 400, with the capture's first and last times.
- `around=trigger` gives the 200 samples around the trigger, unless a time is given too. The list of
  trips links to that.
- Rows keep their positions and times. A partial CSV has its first and last positions in its name, as
  in `pump-ID-1-3.csv`.

## Uploading a capture

A drive posts its capture to `/api/trips` with its key, as in the example above.

| Field | Meaning |
|-|-|
| `tripped_at` | When the drive tripped, in RFC 3339 |
| `sample_period_ns` | The time between samples, from 1 ns to 1 s |
| `full_scale_amps` | Above 0 and up to 100,000, with up to 9 decimal places. One with more, such as 47.29999923706055, is refused and never rounded |
| `write_index` | Where the drive would have written next, which holds the oldest sample |
| `trigger_index` | The buffer index of the trigger. It has to be the drive's pre-trigger count past the write index, and can't be the newest sample |
| `phases` | 1 to 6 buffers of one length, each with up to 262,144 samples from -32768 to 32767. Their names differ, and have 1 to 16 letters or digits |

A capture has one full scale. A phase may have a `full_scale_amps` too, but it has to be `null` or
the same number as the capture's. Otherwise the file gets 400, and if the value is a valid full scale,
the code is `uneven_full_scales` and the message names the first such phase.

A capture also has one timing. So the same goes for a phase's `write_index`, `trigger_index` and
`sample_period_ns`, with the code `uneven_timing`.

Fields under any other name are ignored, even `fullScaleAmps` or `writeIndex`. A phase that gives its
own full scale or timing that way is shown with the capture's, and nothing warns of it.

A new trip gets 201 and `{"id": …}`. A bad file gets 400 with an `error` code and a `message`, a bad
key gets 401, and a file over 16 MiB gets 413. A drive that has used up its quota gets 403 for bytes or
507 for files, and a full disk is 507 too.

Whoever sets up a drive needs to know three more things:

- **A retry has to send the same bytes.** It then gets 200 and the same id. With any other bytes, even
  one more newline, it's a second trip, which can't be removed.
- **A refused upload is lost unless its drive keeps it,** and no page shows refusals.
- **Drives should send compact JSON.** Indenting can take a valid capture past 16 MiB, and a gzipped
  file gets 400.

## Running a server

Start `tmp/main` with these environment variables.

| Variable | Meaning |
|-|-|
| `ADMIN_NAME`, `ADMIN_PASSWORD` | The admin to add, if that name is new |
| `DATA` | The folder for the data, which is `data` by default |
| `HOST`, `PORT` | Where to listen, which is 127.0.0.1 and 8080 by default |
| `HOSTS` | The names that the server is reached by |
| `STET_BEHIND_PROXY` | Set it to `https` behind a proxy that does TLS. To serve plain HTTP under a name in `HOSTS`, with no proxy, set it to `none` |

Sign in, and add the engineers under **People**. Under **Drives**, register each drive with its
pre-trigger count, and issue its upload key. That asks for your password, and shows the key only once.
A drive has at most one key, so a new one ends the old one at once.

### Replacing an admin

If an admin has left or lost their password:

1. Restart with a new `ADMIN_NAME` and `ADMIN_PASSWORD`. The name can't be a current engineer's, or
   one that has been in `ADMIN_NAME` before, since such a name adds nobody and resets no password.
2. Sign in as the new admin, and remove the old one under **People**. Their sessions end at once and
   their password stops working. Starting with their name again doesn't bring them back.
3. Drives, trips, engineers and upload keys all go on working. So under **Drives**, issue again any
   key that the old admin may have copied, and give it to its drive at once. If they may know an
   engineer's password, as when they chose it, remove that engineer and add them again.

An admin can remove the admins who were added before them, and no others, so one always remains.

### Limits

- Each trip takes memory for as long as the server runs, whatever its capture's size, and trips can't
  be removed. **Allow 128 MB, plus 2 KB for each trip,** which is 330 MB for 100,000. A trip was
  measured at 1.2 to 1.6 KB of the server's limit, depending on the length of its drive's name.
- With too little memory, the largest uploads fail first, with 500, 503 or 507, and then small ones
  get 507. With 128 MB, the largest failed from as few as 40,000 trips, and small ones from about
  75,000. No accepted trip is lost, and restarting with more memory cures it. The limit is the
  container's or the machine's, unless you set one, as in `STET_MEMORY=512M`.
- While the data can't be written, as on a full disk, signing in gets 507. Those who are already signed
  in can still read.
- One account may open any number of pages. An open page or CSV of the largest capture takes about
  3 MB until it has been sent. About 100 at once use up a server with 512 MB, and further ones get 503.
- Replies aren't padded to hide their timing. A server's first upload takes about 1 ms longer, so a
  drive could tell that none had tripped before it.

## What is proved, and what is only tested

[NOTES.md](NOTES.md) has the rules that must always hold. `stet prove` checks the proofs, and
`stet test --scripts` runs the tests.

### Proved

The proofs start from a file that has been parsed, and end before anything is put on a page. They say
that an answer is right, and not that one always comes. They assume that the server library works as
it says, and they don't cover what an earlier version stored.

- **Unwinding.** Position i of each phase has the buffer's sample at (write index + i) modulo its
  length, and the trigger lands at the pre-trigger count. Each phase keeps the full scale and timing
  that its file gave for it. Unwinding refuses just the captures that break the rules for uploads.
- **Amps and times.** Amps are printed as exactly sample × full scale ÷ 32768, and a time as exactly
  its distance from the trigger times the sample period.
- **Peaks and means.** A peak is the largest absolute sample, at the first position that reaches it. A
  mean counts each sample in its window once, and is printed exactly.
- **Windows.** A window has exactly the samples between its two times. Zooming and moving pick the
  samples that NOTES.md promises.
- **Sketches.** Every point is within the axes. Thinning a long sketch hides no spike: within a column's
  width of each sample, it keeps one as high and one as low.
- **Stored trips.** A new trip is stored with its own samples, under a drive whose key passed the
  check. That step changes no drive or trip for a repeat or a refusal. No route edits or removes a trip.
- **Access.** Every route but `/`, `/login` and `/healthz` needs a sign-in or a key. Only an admin can
  use one that changes anything, apart from uploading, signing in or out, and changing a password. The
  proof leaves out `/healthz`, which changes nothing.

### Only tested

Take everything else as only tested, and these in particular:

- **Reading input.** That covers files, addresses and dates, the limits on size and quota, and the
  status and reason of a refusal.
- **Showing the answers.** The pages, links, sketches and CSV are compared with a plain model on
  generated captures, and the largest capture's figures with Python's decimals. The list's order and
  filters, and the comparison's lowest and highest currents, have no proof at all.
- **Keys and people.** Tests check that only a drive's own, current key is accepted, that it opens no
  page, and that an outdated form ends no key. They also cover who is an admin, who may remove whom,
  and where signing in leads.
- **The disk.** An accepted upload and its raw file survive crashes, power loss and a full disk, and a
  rejected one leaves no file. The first release's data is tested with a stand-in for that release.
- **Memory.** The figure for each trip is checked by slow/memory.py, which is only run by hand.

## Finding your way in the code

src/main.stet lists the routes, and src/state.stet has the stored data and its rules. An upload goes
from src/uploads.stet to src/capture.stet, and a trip's pages and CSV are opened by src/view.stet.

The tests of `x.stet` are beside it in `x.tests`. These files in src/ have no such module:

| Files | What they have |
|-|-|
| pages.tests, phase_fields.tests, quotas.tests, people_model.tests, upgrade.tests | Tests of the whole server, each on one subject |
| scenes.tests, users.tests, reading.tests, examples.tests | Helpers that start a server, act as its users, read its HTML and build captures |
| model.tests, page_checks.tests | The plain model of a trip's pages, and the checks that compare the server with it |

test/largest.py sends the largest capture through the built server.
