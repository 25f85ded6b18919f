# Trip Snapshot Browser

An HTTP service that stores the current captures that motor drives upload when they trip, and shows
them to maintenance engineers as web pages.
