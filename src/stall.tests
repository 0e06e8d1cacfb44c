import system { FakeDisk }
import ./fake_proc

with Fs, Disk, FileInfo, FileControl = FakeDisk.new()

test "a slow call is a stall only if we're known not to have been in line for a processor" {
  var detector = Detector()
  expect not detector.is_stall(20ms)
  fake_proc.write("/proc/thread-self/schedstat", "1234567 19000000 12\n")
  expect not detector.is_stall(20ms)
  expect detector.is_stall(20ms)
  expect not detector.is_stall(30us)
}
