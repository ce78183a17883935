import sim
import system { FakeDisk }
import tasks
import ./helpers { garden_after, small_patch }

with Fs, Disk, FileInfo, FileControl = FakeDisk.new()

fn record_after(choices: Size) -> Record { Record.of(garden_after(small_patch[..choices]), none) }

test "whatever fails, a patch that's being replaced is the old one or the new one" {
  (earlier, later) = (record_after(1), record_after(2))
  save_new("gardens", "rose", earlier)
  is_confirmed = simulate(() => sim.with_crashes(() => {
    overwrite("gardens", "rose", later) catch _ { return false }
    true
  }))

  Disk.restart(Sim.below(9))
  found = load("gardens", "rose")
  expect found == later or (found == earlier and not is_confirmed)
  expect names("gardens") == ["rose"]
}

test "when three players save under one name at once, only one gets it" {
  records = [record_after(1), record_after(2), record_after(3)]
  simulate(only: [], () => {
    is_saved = tasks.map(records, record => {
      save_new("gardens", "rose", record) catch io.Error { reason: :exists, .. } { return false }
      true
    })

    expect is_saved.count(it_is => it_is) == 1
    expect load("gardens", "rose") == records[is_saved.find(true) else panic("one was saved")]
  })
}
