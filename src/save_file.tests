import sim
import system { FakeDisk }

with Fs, Disk, FileInfo, FileControl = FakeDisk.new()

test "a failing disk never spoils the file, and saving recovers afterward" {
  var file = open("season").0
  file.save([1, 1])
  simulate(() => {
    file.save([2, 2]) catch _ {}
  })

  expect io.read("season") is [1, 1] | [2, 2]

  // The player may undo their change, or make another.
  latest: u8 = each(1, 3)
  file.save([latest, latest])
  expect io.read("season") == [latest, latest]
}

test "a file that's deleted during play is written again" {
  var file = open("season").0
  file.save([1])
  io.remove("season")
  file.save([2])
  expect io.read("season") == [2]
}

// Ours are 1 to 3, so that the same season is often saved twice running.
type Season = u8 where 1 <= it <= 3
type Step = save(Season) | delete | write_over | fill_disk | free_disk
type Steps = List<Step> where it.size <= 12

test "a save succeeds only if the file then has it, and spares what isn't ours" (steps: Steps) {
  var file = open("season").0, is_full = false
  theirs: List<u8> = [9]
  for step in steps {
    match step {
      :save(season) => {
        was_theirs = open("season").1 == theirs
        var is_saved = true
        file.save([season]) catch _ { is_saved = false }
        held = open("season").1
        if is_saved { expect held == [season] }
        if was_theirs { expect held == theirs }
        if not was_theirs and not is_full { expect is_saved }
      }
      :delete => io.remove("season")
      :write_over => Fs.files["season"] = theirs
      :fill_disk => (Fs.free_bytes, is_full) = (0, true)
      :free_disk => (Fs.free_bytes, is_full) = (1_000_000, false)
    }
  }
}
