import sim
import system { FakeDisk }

with Fs, Disk, FileInfo, FileControl = FakeDisk.new()

test "a failing disk never spoils the file, and saving recovers afterward" {
  var file = open("season").0
  file.save([1, 1])
  simulate(() => {
    file.save([2, 2]) catch _ {}
  })

  expect io.read("season") is [1, 1] | [2, 2]

  // The player may undo their change, or make another.
  latest: u8 = each(1, 3)
  file.save([latest, latest])
  expect io.read("season") == [latest, latest]
}

test "a file that's deleted during play is written again" {
  var file = open("season").0
  file.save([1])
  io.remove("season")
  file.save([2])
  expect io.read("season") == [2]
}
