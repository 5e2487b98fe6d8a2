import sim
import system { FakeDisk, FakeLog }

with Fs, Disk, FileInfo, FileControl = FakeDisk.new(), Log = FakeLog.new()

// A crash in `io.save` may leave a hidden file of its own, which is no version.
fn stored() -> Set<Text> {
  Set.of(Fs.files.keys().filter(path => path.starts_with("versions/") and not path.contains("/.")))
}

fn paths(versions: [lagviews.Version]) -> Set<Text> {
  Set.of(versions.map(version => "versions/{version.view}-{version.as_of.ms()}"))
}

// Whether the stored planner has every version that it needs, and knows of all that there are.
fn is_safe_to_crash() -> Bool {
  saved = Fs.files.get(save_file) else return stored().is_empty()
  var planner = Planner.restore(saved) catch _ { return false }
  needed = paths(planner.versions_to_keep())
  running = planner.running().map(each => lagviews.Version { view: each.view, as_of: each.as_of })
  stored().has_all(needed) and needed.union(paths(running + planner.release())).has_all(stored())
}

fn expect_nothing_stranded() {
  expect stored() == paths(Planner.restore(Fs.files[save_file]).versions_to_keep())
}

test "a second run builds nothing again" {
  expect main() == 0 and main() == 0
  expect Log.lines.count(line => line.ends_with("full")) == 2
  expect Log.lines.count(line => line.contains("incremental")) >= 4
  expect_nothing_stranded()
}

test "a crash at any point of two deployments loses no version and strands none" {
  set_time_limit(120s)
  sources = [Source { name: "s" }]
  incremental_cost = IncrementalCost { fixed: 100ms }
  a = View { name: "a", inputs: ["s"], max_lag: 3s, full_cost: 1s, incremental_cost }
  first = [a, View { ..a, name: "b", inputs: ["a"] }]
  second = [View { ..a, revision: "2" }, View { ..a, name: "c", inputs: ["a"] }]
  always(is_safe_to_crash, () => {
    simulate(() => {
      for views in [first, second] {
        sim.with_crashes(() => {
          keep_fresh(sources, views, 3s) catch _ {}
        })
      }
    })

    keep_fresh(sources, second, 3s)
  })

  expect_nothing_stranded()
  expect not stored().any(path => path.starts_with("versions/b"))
}
