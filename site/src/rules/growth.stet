// How much stone running water leaves behind. The rates were tuned by eye, so that a bare slope
// stays fairly smooth, while a twig becomes a dam about a meter high in three centuries.
import ./noise { Roll }

pub type Percent = Int where 0 <= it <= 100

// What one week's water leaves on one cell at most, in units of height.
const for_running = 6
const for_speed = 90
const for_thinness = 62

// How the water is running over one cell.
pub data Current {
  speed: Percent,
  // It's thinnest as it slides over a pool's lip, and gathers again on the way down.
  thinness: Percent,
  // How often it has come this way already this year. A busy channel is a deep one.
  crowding: u8,
  // How ready it is to leave any stone at all.
  minerals: Percent,
}

pub const still = Current { speed: 0, thinness: 0, crowding: 0, minerals: 0 }

// The speed of water that falls by `drop` from one cell to the next.
pub fn speed(drop: i32) -> Percent { ((Int(drop) - 570) / 9).clamp(0, 100) }

// A steeper drop is never slower. From 5.7 cm to 14.7 cm, each millimeter more is quicker.
pub proof fn a_steeper_drop_is_quicker(gentle: i32, steep: i32) {
  require steep >= gentle
  claim speed(steep) >= speed(gentle)
  claim if 570 <= gentle and gentle + 10 <= steep <= 1470 { speed(steep) > speed(gentle) }
}

// `luck` settles the fraction of a unit, so that even the slowest growth adds up.
pub fn stone(current: Current, luck: Roll) -> u8 { u8((fine_stone(current) + luck) / 1024) }

// In 1024ths of a unit.
fn fine_stone(current: Current) -> Int {
  hundredths = for_running * 100 + for_speed * current.speed + for_thinness * current.thinness
  hundredths * current.minerals / (5 * (Int(current.crowding) + 3))
}

pub proof fn thin_quick_water_leaves_the_most(slow: Current, quick: Current, luck: Roll) {
  require quick.speed >= slow.speed and quick.thinness >= slow.thinness
  require quick.crowding == slow.crowding and quick.minerals == slow.minerals
  claim stone(quick, luck) >= stone(slow, luck)
}

// With the claim above, this says that it leaves more in the long run. Water that has hardly any
// minerals is left out, since its gain can be lost in rounding. Crowding stops at a year's 52
// weeks.
pub proof fn thinner_or_quicker_water_leaves_more(slow: Current, quick: Current) {
  require quick.speed >= slow.speed and quick.thinness >= slow.thinness and quick != slow
  require quick.crowding == slow.crowding <= 52 and quick.minerals == slow.minerals >= 5
  claim any luck: Roll { stone(quick, luck) > stone(slow, luck) }

  // With this luck, the slow water falls just short of another unit.
  tipping = 1023 - fine_stone(slow) % 1024
  prove stone(quick, tipping) > stone(slow, tipping)
}

test "a lip grows many times faster than a plain slope or a busy channel" {
  lip = Current { speed: 100, thinness: 100, crowding: 0, minerals: 100 }
  expect stone(lip, 0) == 102
  expect stone(Current { ..lip, speed: 0 }, 0) == 44
  expect stone(Current { ..lip, speed: 0, thinness: 0 }, 0) == 3
  expect stone(Current { ..lip, crowding: 27 }, 0) == 10
}
