// Tests of the limits on how much each drive may store.
import tasks
import server/attachments
import server/saved_state
import server/scenarios { count_files_containing, kill, start }
import ./examples { example_at, example_file, made_distinct }
import ./main { serve, store_options }
import ./scenes { with_server_of }
import ./users { add_drive, issue_key, listed, log_in, stored_trips, upload }

with scenarios

expect store_options.files.max_bytes_per_owner == 16 * 1024 * 1024 * 1024
expect store_options.files.max_files_per_owner == 100_000

// Each has quotas that leave room for two of the example files, and the status of a third.
const small_quotas: List<(attachments.Options, Int)> = [
  (attachments.Options { max_bytes_per_owner: 2 * example_file.size }, 403),
  (attachments.Options { max_files_per_owner: 2 }, 507),
]

fn with_quotas(files: attachments.Options, scene: fn()) {
  with_server_of(() => serve(saved_state.Options { ..store_options, files }), scene)
}

test "an upload past its drive's quota stores nothing" {
  (quotas, refusal) = each(small_quotas)
  with_quotas(quotas, () => {
    admin = log_in("admin")
    (pump, fan) = (add_drive(admin, "pump"), add_drive(admin, "fan"))

    // Neither a bad file nor a repeat uses up any of the quota.
    expect pump.post("/api/trips", example_file.replace(`"V"`, `"U"`)).status() == 400
    first = upload(pump, example_file)
    expect pump.post("/api/trips", example_file).status() == 200
    second = upload(pump, example_at("2027-02-04T04:05:06Z"))

    // A phase's name is in both the raw file and the stored capture. The shorter sample makes up
    // for the longer name.
    third = made_distinct(example_file, 1).replace(`"V"`, `"Third"`)
    expect third.size == example_file.size
    expect pump.post("/api/trips", third).status() == refusal
    expect listed(admin, "") == [second, first] and count_files_containing("Third") == 0

    // A drive that missed its reply can still learn that its trip was stored.
    again = pump.post("/api/trips", example_file)
    expect again.status() == 200 and again.text_at("id") == first

    // The quota is the drive's own, so it outlasts a restart and a new key.
    kill()
    start([])
    expect issue_key(admin, "pump").post("/api/trips", third).status() == refusal
    expect listed(admin, "") == [second, first] and count_files_containing("Third") == 0
    _ = upload(fan, third)
    expect count_files_containing("Third") >= 2
  })
}

test "two uploads at once can't both take the last of a quota" {
  (quotas, refusal) = each(small_quotas)
  with_quotas(quotas, () => {
    admin = log_in("admin")
    pump = add_drive(admin, "pump")
    _ = upload(pump, example_file)
    files = [example_at("2027-02-04T04:05:06Z"), example_at("2027-02-05T04:05:06Z")]
    replies = simulate(only: [], () => tasks.map_index(2, at => pump.post("/api/trips", files[at])))
    expect replies.map(reply => reply.status()).sorted() == [201, refusal]
    expect stored_trips(admin).size == 2
  })
}
