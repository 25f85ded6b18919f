#!/usr/bin/env python3
"""Sends the largest capture through the built server, kills it, and reads the capture back.

The expected values are worked out here from SPEC.md's words, with Python's own decimals.
"""
import concurrent.futures
import decimal
import functools
import html
import json
import os
import random
import re
import subprocess
import time
import urllib.error
import urllib.request

LENGTH, PHASES, MAX_FILE_BYTES = 262_144, "UVWXYZ", 16 << 20
WRITE_INDEX, PRE_TRIGGER, PERIOD_NS = 200_000, 100_000, 999_999_999
FULL_SCALE = "99999.999999999"
PASSWORD = "a-long-password"
SLOW_READERS = 6

decimal.getcontext().prec = 60
decimal.getcontext().traps[decimal.Inexact] = True
browser = urllib.request.build_opener(
    urllib.request.ProxyHandler({}), urllib.request.HTTPCookieProcessor())
drive = urllib.request.build_opener(urllib.request.ProxyHandler({}))


def start(**settings):
    environment = dict(os.environ, ADMIN_NAME="admin", ADMIN_PASSWORD=PASSWORD, **settings)
    server = subprocess.Popen([os.environ["PROGRAM"]], env=environment, stdout=subprocess.PIPE)
    assert server.stdout.readline().startswith(b"ready")
    return server


def browse(path, form=None):
    began = time.monotonic()
    body = browser.open(os.environ["URL"] + path, form and form.encode(), timeout=120).read()
    print(f"{path}: {len(body):,} bytes in {time.monotonic() - began:.2f} s")
    return body.decode()


def upload(key, file):
    headers = {"authorization": f"Bearer {key}", "content-type": "application/json"}
    request = urllib.request.Request(os.environ["URL"] + "/api/trips", file.encode(), headers)
    return json.load(drive.open(request, timeout=120))["id"]


def largest_bad_files():
    """Each has a value that fills the file, in one of several shapes and places, and then a flaw."""
    shapes = [("[", "]"), ('{"":', "}"), ('["]\\"]",', "]"), ("0,", ""), ("[],", ""), ('"",', "")]
    places = ['{"note":[%s]', '{"phases":[%s]', '{"phases":[{"name":"U","samples":[%s]}]']
    for opening, closing in shapes:
        count = (MAX_FILE_BYTES - 100) // len(opening + closing)
        for place in places:
            yield place % (opening * count + "0.5" + closing * count) + ',"write_index":"x"}'


def check_refused(key, bad_file):
    try:
        upload(key, bad_file)
    except urllib.error.HTTPError as refusal:
        assert refusal.code == 400, (refusal.code, bad_file[:60])
    else:
        assert False, bad_file[:60]


def check_slow_readers(path, key, other_file):
    """Readers who pause partway through a reply hold up nobody, and still get all of it."""
    paused = [browser.open(os.environ["URL"] + path, timeout=120) for _ in range(SLOW_READERS)]
    whole = browse(path)
    upload(key, other_file)
    for reader in paused:
        assert reader.read().decode() == whole


def plain(number):
    return f"{number.normalize():f}"


@functools.cache
def amps(sample):
    return plain(sample * decimal.Decimal(FULL_SCALE) / 32768)


def offset(position):
    return plain(decimal.Decimal((position - PRE_TRIGGER) * PERIOD_NS) / 1_000_000)


def file_of(buffers):
    timing = {
        "sample_period_ns": PERIOD_NS,
        "write_index": WRITE_INDEX,
        "trigger_index": (WRITE_INDEX + PRE_TRIGGER) % LENGTH,
    }
    return json.dumps({
        "tripped_at": "2027-01-07T08:00:00Z",
        "full_scale_amps": "FULL_SCALE",
        **timing,
        "phases": [
            {"name": name, "full_scale_amps": "FULL_SCALE", **timing, "samples": buffer}
            for name, buffer in zip(PHASES, buffers)
        ],
    }).replace('"FULL_SCALE"', FULL_SCALE)


generator = random.Random(1)
buffers = [generator.choices(range(-32768, 32768), k=LENGTH) for _ in PHASES]
file = file_of(buffers).ljust(MAX_FILE_BYTES)
extreme_file = file_of([[-32768] * LENGTH, [32767] * LENGTH, [32767, -32767] * (LENGTH // 2)])

samples = [[buffer[(WRITE_INDEX + i) % LENGTH] for buffer in buffers] for i in range(LENGTH)]
rows = [
    ",".join([str(i), offset(i)] + [f"{sample},{amps(sample)}" for sample in at_once])
    for i, at_once in enumerate(samples)
]
magnitudes = [max(map(abs, at_once)) for at_once in samples]


def peak(first, last):
    largest = max(magnitudes[first:last + 1])
    return f"{amps(largest)} A at {offset(magnitudes.index(largest, first))} ms"


def check_trip_page(page, first, last):
    assert re.search("Peak current</dt><dd><a [^>]*>([^<]*)", page)[1] == peak(0, LENGTH - 1)
    shown = re.findall("<tr id[^>]*><td>(.*)</td></tr>", page)
    assert [row.replace("</td><td>", ",") for row in shown] == rows[first:last + 1]


def mean(phase, first, last):
    total = sum(at_once[phase] for at_once in samples[first:last + 1])
    count = last - first + 1
    try:
        return plain(total * decimal.Decimal(FULL_SCALE) / 32768 / count)
    except decimal.Inexact:
        return f"{amps(total)} / {count}"


def means_in(comparison):
    return re.findall("<td>([^<]*)</td></tr>", comparison)


def check_means(comparison, first, last):
    assert means_in(comparison) == [mean(phase, first, last) for phase in range(len(PHASES))]


def follow(page, label):
    return browse(html.unescape(re.search(f'href="([^"]*)">{re.escape(label)}<', page)[1]))


def check_window(page, first, last):
    check_trip_page(page, first, last)
    assert follow(page, "Download the samples (CSV)").splitlines()[1:] == rows[first:last + 1]
    comparison = follow(page, "Compare the phases")
    check_means(comparison, first, last)
    for view in [page, comparison]:
        assert re.search("Peak in this window</dt><dd><a [^>]*>([^<]*)", view)[1] == peak(first, last)


server = start()
try:
    browse("/login", f"name=admin&password={PASSWORD}")
    browse("/drives", f"name=pump&pre_trigger={PRE_TRIGGER}")
    key = re.search(r'id="key">([^<]+)', browse("/drives/pump/key", f"password={PASSWORD}"))[1]
    with concurrent.futures.ThreadPoolExecutor(4) as pool:
        ids = set(pool.map(lambda _: upload(key, file), range(4)))
    assert len(ids) == 1
    trip = f"/trips/{ids.pop()}"

    for bad_file in largest_bad_files():
        check_refused(key, bad_file)

    # Only the last phase has another full scale, or another sample period.
    check_refused(key, "99999.999999998".join(file.rsplit(FULL_SCALE, 1)))
    check_refused(key, ": 999999998,".join(file.rsplit(f": {PERIOD_NS},", 1)))

    server.kill()
    server.wait()

    # This is too little memory to build the trip's page or its CSV before sending it.
    server = start(STET_MEMORY="128M")

    assert "<p>1 trip</p>" in browse("/trips")
    page = browse(trip)
    check_trip_page(page, 0, LENGTH - 1)

    # The largest window that isn't the whole capture, and the small one that the list opens.
    check_window(browse(f"{trip}?from_ms={offset(1)}"), 1, LENGTH - 1)
    zoomed = follow(browse("/trips"), "Around the trigger")
    check_window(zoomed, PRE_TRIGGER - 100, PRE_TRIGGER + 99)
    assert len(zoomed) < 200_000

    # This follows the page's links, so it covers any view or download that's added later.
    linked = re.findall(f'href="({trip}/[^"]*)"', page)
    assert len(linked) >= 3
    for at, path in enumerate([trip] + linked):
        check_slow_readers(path, key, file.replace("08:00:00Z", f"09:00:{at:02}Z"))

    assert browse(f"{trip}/capture.json") == file
    assert browse(f"{trip}/samples.csv").splitlines()[1:] == rows
    comparison = browse(f"{trip}/compare")
    assert comparison.count("<polyline") == len(PHASES)
    check_means(comparison, 0, LENGTH - 1)

    # These have the largest sums that there can be, and one that cancels out.
    assert means_in(browse(f"/trips/{upload(key, extreme_file)}/compare")) == [
        "-99999.999999999", "99996.948242186500030517578125", "0"]

    server.terminate()
    assert server.wait(20) == 0
finally:
    server.kill()
