# Trip Snapshot Browser

An HTTP service that stores the circular Q15 current captures that motor drives upload when they
trip. Engineers browse the trips by drive and date, see each phase as a time-ordered table and a
sketch with its peak, compare the phases, and download the samples. Amps are exact decimals.

## Running it

    stet build
    ADMIN_NAME=admin ADMIN_PASSWORD='a long password' tmp/main

Open http://127.0.0.1:8080 and sign in. Under **Drives**, register a drive with its pre-trigger
count and issue its upload key. Under **People**, add the engineers. `HOST` and `PORT` say where to
listen, and `DATA` is the folder for the data (`data` by default). Behind a proxy that does TLS, set
`STET_BEHIND_PROXY=https`, and put the server's names in `HOSTS`.

## Uploading a capture

With `KEY` set to the key of a drive whose pre-trigger count is 2:

    curl http://127.0.0.1:8080/api/trips -H "Authorization: Bearer $KEY" --json '{
      "tripped_at": "2027-01-07T08:00:00Z", "sample_period_ns": 62500, "full_scale_amps": 50,
      "write_index": 3, "trigger_index": 0,
      "phases": [{"name": "U", "samples": [16384, -32768, 32767, 0, 1]},
                 {"name": "V", "samples": [8192, 2, -1, -8192, 0]}]}'

| Field | Meaning |
|-|-|
| `tripped_at` | When the drive tripped, in RFC 3339 |
| `sample_period_ns` | The time between samples, from 1 ns to 1 s |
| `full_scale_amps` | Above 0 and up to 100,000, with up to 9 decimal places |
| `write_index` | Where the drive would have written next, which holds the oldest sample |
| `trigger_index` | The buffer index of the trigger. It has to be the drive's pre-trigger count past the write index, and can't be the newest sample |
| `phases` | 1 to 6 buffers of one length, each with up to 262,144 samples from -32768 to 32767. Their names differ, and have 1 to 16 letters or digits |

A new trip gets 201 and `{"id": …}`. The same file from the same drive gets 200 and the same id, so
it's safe to retry. A bad file gets 400 with an `error` code and a `message`, a bad key gets 401, and
a file over 16 MiB gets 413.

## Pages

| Address | What it has |
|-|-|
| `/trips?drive=pump&from=2027-01-01&to=2027-01-31` | Trips, newest first. Each filter is optional, and both dates are included |
| `/trips/ID` | The peak and its time, a sketch of each phase, and every sample in time order |
| `/trips/ID/compare` | The phases on one sketch, with their peaks and ranges side by side |
| `/trips/ID/samples.csv` | The unwound samples, in Q15 and in amps |
| `/trips/ID/capture.json` | The file as it was uploaded |

## How far it's checked

**Proved,** for every input on which the function returns:
- Unwinding puts buffer sample (write index + i) modulo the length at position i, in every phase.
  The drive's trigger sample lands at the pre-trigger count, with samples on both sides of it. A
  parsed file is unwound if it fits the drive, and otherwise refused (src/capture.stet).
- The text for a sample's amps is a signed decimal that's exactly sample × full scale ÷ 32768
  (src/amps.stet).
- A phase's or a capture's peak is its largest absolute sample, at the first position that reaches
  it (src/peak.stet). A position's time is its distance from the trigger times the sample period.

**Checked on every change** (src/state.stet): a trip is added only with its own drive's key, together
with its capture, and is never edited or removed. A drive has one trip for each file. Only an admin
changes a drive.

**Only tested:** reading the JSON; that the pages and the CSV put those values in the right places;
how times are printed; the sketches; the list's filters; who may use each route; that a rejected
upload leaves nothing behind; and that an accepted one survives crashes, power loss and a full disk.
test/largest.py checks the largest capture against Python's decimals on the built server.
