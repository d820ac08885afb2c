import ./evidence { Reading }
import ./examples { three_stage }
import ./helpers { after, by_eye, fine, usual }
import ./measurement { Measurement }

test "a peak that stays put is explained, and one at a grid frequency may be electrical" {
  expect on(after(usual, [(660.0, :stays)]), three_stage)[0].contains("resonance")

  // At this speed the last mesh ticks at 100.0 Hz.
  slow = Measurement { ..usual, speed: 272.7 }
  expect on(after(slow, [(100.0, :stays)]), three_stage)[0]
    .contains("At 100 Hz it may be electrical")
}

test "a raised peak that the verdict doesn't explain is pointed out" {
  evidence = after(usual, [(660.0, :moves), (690.0, :moves), (307.0, :moves)])
  expect on(evidence, three_stage)
    == ["The peak between 303.95 and 310.09 Hz isn't explained by this, so keep an eye on it."]
}

test "both of a second fault's lookalikes are in its note" {
  peaks = [660.0, 1320.0, 690.0, 37.4, 35.4]
  expect on(after(usual, peaks.map(hertz => (hertz, :moves))), three_stage)
    == ["There are signs of a second fault: Stage 1 planet gear or Stage 1 ring gear."]
}

type Faults = List<u8> where 1 <= it.size <= 3

test "she's told of as many faults as it takes to explain the peaks" (faults: Faults) {
  blank = after(fine, [])
  damaged = faults.map(place => blank.suspects[Int(place) % blank.suspects.size])
  raised = blank.peaks.filter(peak => damaged.any(suspect => suspect.rings_in(peak)))
  readings = blank.peaks.map(peak => Reading {
    peak,
    answer: if raised.has(peak) { :moves } else { :absent },
  })

  evidence = by_eye(blank.suspects, fine, readings)
  noted = on(evidence, three_stage).join(" ")

  // With no other warning, she'd mend one part from the verdict, and one from any second fault.
  second = verdict.second_faults(evidence)
  is_enough = verdict.judge(evidence).suspects().any(first => {
    left = raised.filter(peak => not first.rings_in(peak))
    left.is_empty() or second.any(other => left.all(peak => other.rings_in(peak)))
  })

  expect is_enough or noted.contains("more than one") or noted.contains("isn't explained")
  if damaged.size == 1 { expect noted == "" }
}
