// Puts a rim's story into words.
import ./credit { Origin }
import ./rims { Rim }

pub fn of_rim(rim: Rim, year: Int) -> Text {
  var sentences = List<Text>()
  if rim.stone_cm > 0 and (rim.origin is :on(_) or rim.raised_by is none) {
    sentences.push(opening(rim.origin))
  }

  if rim.raised_by is some(laid) {
    sentences.push("A {laid.kind.name} raised it in year {laid.year}.")
  }

  sentences.push(about_stone(rim, year))
  sentences.push(
    "It holds {rim.depth_cm} cm of water now. Water has stood there since year {rim.wet_since}."
  )
  if rim.stone_cm > 0 and year - rim.last_grew > 10 {
    sentences.push("It last grew in year {rim.last_grew}.")
  }

  sentences.join(" ")
}

fn opening(start: Origin) -> Text {
  match start {
    :on(kind) => "Grew on a {kind.name}."
    :beside(kind) => "Grew where a {kind.name}'s pool spilled."
    :in_overflow => "Grew in the overflow of the pool above."
    :wild => "Rose by itself in quick water."
  }
}

fn about_stone(rim: Rim, year: Int) -> Text {
  if rim.stone_cm == 0 { return "It has hardly any stone yet." }
  (from, to) = (rim.best_decade, min(rim.best_decade + 10, year))
  "It has {rim.stone_cm} cm of stone, laid fastest in years {from} to {to}."
}
