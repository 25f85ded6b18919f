#!/usr/bin/env python3
"""Fills a small server with trips, and restarts it with the memory that README.md says to allow.

It keeps every core busy for up to a minute, so run it by hand from the project's top,
after `stet build`.
"""
import concurrent.futures
import http.client
import itertools
import json
import os
import random
import re
import subprocess
import tempfile

BASE_BYTES, BYTES_PER_TRIP = 128_000_000, 2_000
PASSWORD = "a-long-password"
PORT = int(os.environ.get("PORT", 8080))

# Each trip keeps several copies of its drive's name, so these are as long as is allowed.
DRIVES = [str(number).rjust(64, "p") for number in range(16)]


def start(data, memory):
    settings = dict(
        ADMIN_NAME="admin", ADMIN_PASSWORD=PASSWORD, PORT=str(PORT), DATA=data,
        STET_MEMORY=f"{memory >> 20}M")
    server = subprocess.Popen(
        ["tmp/main"], env=os.environ | settings, stdout=subprocess.PIPE, stderr=subprocess.DEVNULL)
    assert server.stdout.readline().startswith(b"ready")
    return server


def connect():
    return http.client.HTTPConnection("127.0.0.1", PORT, timeout=120)


def call(path, body=None, headers={}, connection=None):
    connection = connection or connect()
    connection.request("POST" if body else "GET", path, body, headers)
    reply = connection.getresponse()
    reply.text = reply.read().decode()
    return reply


def file_of(period_ns, phases, length):
    """Its year is random, since trips that arrive out of order took more memory."""
    return json.dumps({
        "tripped_at": f"{random.randrange(1970, 9999)}-01-07T08:00:00Z",
        "sample_period_ns": period_ns, "full_scale_amps": 50, "write_index": 0, "trigger_index": 2,
        "phases": [{"name": name, "samples": [-32768] * length} for name in phases],
    })


def add_drive(name, admin):
    call("/drives", f"name={name}&pre_trigger=2", admin)
    shown = call(f"/drives/{name}/key", f"password={PASSWORD}", admin).text
    return {"authorization": "Bearer " + re.search('id="key">([^<]+)', shown)[1]}


def upload_until_full(key):
    """Returns how many of this drive's trips were accepted."""
    connection = connect()
    for accepted in itertools.count():
        status = call("/api/trips", file_of(accepted + 1, "UV", 5), key, connection).status
        if status != 201:
            assert status == 507, status
            return accepted


with tempfile.TemporaryDirectory() as data:
    server = start(data, BASE_BYTES)
    try:
        cookie = call("/login", f"name=admin&password={PASSWORD}").getheader("set-cookie")
        admin = {"cookie": cookie.split(";")[0], "content-type": "application/x-www-form-urlencoded"}
        keys = [add_drive(name, admin) for name in DRIVES]
        with concurrent.futures.ThreadPoolExecutor(len(keys)) as pool:
            trips = sum(pool.map(upload_until_full, keys))
        print(f"{BASE_BYTES:,} bytes were full at {trips:,} trips")
        assert trips * BYTES_PER_TRIP > BASE_BYTES, "a trip takes more than README.md allows"

        server.terminate()
        server.wait()
        server = start(data, BASE_BYTES + trips * BYTES_PER_TRIP)
        largest = call("/api/trips", file_of(1, "UVWXYZ", 262_144).ljust(16 << 20), keys[0])
        assert largest.status == 201
        assert call(f"/trips/{json.loads(largest.text)['id']}/compare", headers=admin).status == 200
        for by in ["tripped", "received"]:
            assert f"<p>{trips + 1:,} trips</p>" in call(f"/trips?by={by}", headers=admin).text
    finally:
        server.kill()
        server.wait()
