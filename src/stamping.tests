import ./sample

const limits = Limits { max_faulty: 0, max_drift_ppm: 200, max_age_us: 10_000_000 }
const last_instant = 253_402_300_799_999_999

fn link_of(sent: Instant, received: Instant, earliest: Instant, latest: Instant) -> Link {
  Link { sent, received, earliest, latest }
}

fn between(earliest: Int, latest: Int) -> Stamp { :range(Range { earliest, latest }) }

test "a stamp widens with its distance from the link, on either side" {
  links = [link_of(2_000_000, 2_000_100, 5_000_000, 5_000_040)]
  expect stamp(links, 2_000_050, limits) == between(4_999_948, 5_000_092)
  expect stamp(links, 3_000_000, limits) == between(5_999_699, 6_000_242)
  expect stamp(links, 1_000_000, limits) == between(3_999_698, 4_000_241)
}

test "a stamp may touch either end of the protocol's times, but not pass it" {
  expect stamp([link_of(9, 9, 2, 2)], 9, limits) == between(0, 4)
  expect stamp([link_of(9, 9, 1, 1)], 9, limits) == :unknown
  high = last_instant - 2
  expect stamp([link_of(9, 9, high, high)], 9, limits) == between(high - 2, last_instant)
  expect stamp([link_of(9, 9, high, high + 1)], 9, limits) == :unknown
}

test "links that each reach outside the protocol's times can still give a stamp, or conflict" {
  expect stamp([link_of(9, 9, 0, 50), link_of(9, 9, 40, last_instant)], 9, limits)
    == between(38, 52)
  expect stamp([link_of(99, 99, 0, 0), link_of(99, 99, 20, 20)], 0, limits) == :conflict
}

test "links that share just one instant don't conflict" {
  expect stamp([link_of(9, 9, 10, 10), link_of(9, 9, 14, 14)], 9, limits) == between(12, 12)
  expect stamp([link_of(9, 9, 10, 10), link_of(9, 9, 15, 15)], 9, limits) == :conflict
}

test "the longest round trip and the largest drift don't overflow" {
  widest = Limits { ..limits, max_drift_ppm: 100_000 }
  link = link_of(0, last_instant, 0, last_instant)
  expect link.range_at(0, 100_000).earliest == -278_742_530_880_000_000
  expect link.range_at(last_instant, 100_000).latest == 532_144_831_679_999_999
  expect stamp([link], each(0, last_instant), widest) == :unknown
}

test "a comparison that lacks a range goes by the first stamp that has none" {
  other = each(between(1, 2), Stamp.unknown, Stamp.conflict)
  expect compare(:unknown, other) == :unknown and compare(:conflict, other) == :conflict
  expect compare(between(1, 2), :unknown) == :unknown
  expect compare(between(1, 2), :conflict) == :conflict
}

// The rule for a stamp, written out slowly from README.md's words.
fn model_stamp(links: [Link], reading: Int, drift: Int, max_age_us: Int) -> Stamp {
  var firsts = List<i128>(), lasts = List<i128>()
  for link in links {
    if reading < link.sent - max_age_us or reading > link.received + max_age_us { continue }
    low = i128(reading) - link.received - 1
    high = i128(reading) - link.sent + 1
    firsts.push(link.earliest + low - (max(low, -low) * drift + 999_999) / 1_000_000)
    lasts.push(link.latest + high + (max(high, -high) * drift + 999_999) / 1_000_000)
  }

  first = firsts.max() else return :unknown
  last = lasts.min() else return :unknown
  if first > last { return :conflict }
  if first < 0 or last > last_instant { :unknown } else { between(Int(first), Int(last)) }
}

type Small = Int where 0 <= it <= 40

// Small numbers make links that often count together, touch and conflict.
test "a stamp agrees with the model, in whatever order its links came" (
  shapes: List<[Small; 4]>,
  reading: Small,
  max_age_us: Small,
  max_drift_ppm: sample.DriftPpm,
) {
  scale = each(1, 1_000_003)
  start = each(0, last_instant - 120 * scale)
  links = shapes.map(shape => {
    (sent, earliest) = (shape[0] * scale, start + (shape[0] + shape[2]) * scale)
    link_of(sent, sent + shape[1] * scale, earliest, earliest + shape[3] * scale)
  })

  stated = Limits { max_faulty: 0, max_drift_ppm, max_age_us: max_age_us * scale }
  expected = model_stamp(links, reading * scale, max_drift_ppm, stated.max_age_us)
  expect stamp(links, reading * scale, stated) == expected
  expect stamp(links.reversed(), reading * scale, stated) == expected
}

test "a stamp agrees with the model on any links at all" (
  links: List<Link>,
  reading: Instant,
  stated: Limits,
) {
  expect stamp(links, reading, stated)
    == model_stamp(links, reading, stated.max_drift_ppm, stated.max_age_us)
}
