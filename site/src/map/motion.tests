import ../rules/sample { sample }
import ../testing/landmarks { home, market }
import ../testing/scenes { unframed_chart }

test "places come to rest exactly on their marks, even if the view changes on the way" {
  frames_a_second = each(4, 60, 240)
  (timed, ringed) = (unframed_chart(sample, :time(home)), unframed_chart(sample, :rings(market)))
  var motion = Motion()
  motion.advance(timed, 0.2)
  expect not motion.is_at_rest(timed)
  for _ in 0..3 * frames_a_second { motion.advance(ringed, 1.0 / F64(frames_a_second)) }
  expect motion.is_at_rest(ringed)
  for _, mark in ringed.marks {
    expect motion.marker(mark) == mark.at and motion.pin(mark) == mark.pin.to
  }
}
