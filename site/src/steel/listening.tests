import ./sheet { Sheet, knock_at, run_for }
import ./spill { shake_for }

fn sound_after_shaking(fraction: F64) -> Sound {
  var sheet = Sheet()
  shake_for(edit sheet, 1, fraction)
  sound_of(Glimpse.of(sheet))
}

test "shaking rings, then thunders, and then crashes, as it gets harder" {
  expect [0.0, 0.1, 0.4, 1.0].map(fraction => sound_after_shaking(fraction).word)
    == ["Silent", "Ringing", "Thunder", "Crash!"]
}

test "a tap rings, fades and is silent" {
  var sheet = Sheet(), words = List<Text>()
  sheet.tap(knock_at(310, 420))
  for _ in 0..3 {
    words.push(sound_of(Glimpse.of(sheet)).word)
    run_for(edit sheet, 4.5)
  }

  expect words == ["Ringing", "Fading", "Silent"]
}
