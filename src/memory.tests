test "once it's full, it stays so until it's well under the mark" {
  var gauge = Gauge()
  expect not gauge.record(is_over: false, is_near: true)
  expect gauge.record(is_over: true, is_near: true)
  expect gauge.record(is_over: false, is_near: true)
  expect not gauge.record(is_over: false, is_near: false)
  expect not gauge.record(is_over: false, is_near: true)
}
