import ./helpers { after }

test "the decoy stays put while the damage moves with the speed" {
  // The second suspect is the last stage's pinion, whose first neighbor is at 690 Hz.
  tones = Practice { fault: 1, hum: 172_500_000 }.tones(after(charts, []), 0.5)
  loud = tones.filter(tone => tone.height > 0.5).map(tone => tone.hertz)
  expect loud.has(345.0) and not loud.has(690.0)
  expect loud.has(172.5) and not loud.has(86.25)
}

test "a decoy never hides one of the fault's own peaks" (seed: u64) {
  evidence = after(charts, [])
  drawn = surprise(evidence, seed)
  culprit = drawn.culprit(evidence) else panic("there's always a fault")
  if drawn.hum is some(hum) {
    expect evidence.peaks_for(culprit).all(peak => peak.distance_to(hum) > 0)
  }
}
