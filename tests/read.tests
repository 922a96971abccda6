import extents { Device, Volume }
import ./helpers { terabyte, zeros }

test "a read of more than 2^30 bytes is refused, and the volume carries on" {
  var volume = Volume.format(Device(8))
  disk = volume.create(terabyte)
  volume.write(disk, 0, "hello")
  expect volume.read(disk, 0, each(terabyte, (1 << 30) + 1)) fails :too_large
  expect volume.read(disk, terabyte - 3, terabyte) == zeros(3)
  expect volume.read(disk, 0, 5) == "hello".bytes
}

test "a huge read of a short file, a bad range or a missing file isn't too large" {
  var volume = Volume.format(Device(8))
  short = volume.create()
  volume.write(short, 0, "hello")
  expect volume.read(short, 0, 1 << 62) == "hello".bytes

  disk = volume.create(terabyte)
  expect volume.read(disk, 1, 1 << 62) fails :out_of_range
  volume.delete(disk)
  expect volume.read(disk, 0, terabyte) fails :no_such_file
}
