// The rounding in the search for the warmest safe start, and in what follows from it.
part of heating

proof fn warmer_start_is_hotter(sample: Sample, cooler: F64, warmer: F64) {
  require 0.0 <= cooler <= warmer <= 2.0
  claim sample.heat(cooler) <= sample.heat(warmer)

  prove cooler * sample.kept <= warmer * sample.kept
}

proof fn start_is_lowered(sample: Sample, before: F64) {
  require 0.0 <= before <= 1.0 and sample.added < 1.0 and sample.heat(before) > 1.0

  spec after = min(before, (1.0 - sample.added) / sample.kept)
  claim 0.0 <= after <= before and 1.0 - 1e-14 <= sample.heat(after) <= 1.0 + 1e-14

  prove before * sample.kept >= 1e-17
  prove sample.kept >= 1e-18
  prove 1.0 - sample.added >= 0.0
}

proof fn cold_start_adds_nothing(heating: Heating) {
  claim every sample in heating.samples { sample.heat(0.0) == sample.added }
}

proof fn close_start_is_as_hot(heating: Heating, start: F64, close: F64) {
  require just_allow(heating.samples, start) and 0.0 <= close <= start * (1.0 + 1e-10)
  claim every sample in heating.samples { sample.heat(close) <= 1.0 + 1e-9 }
  claim if close >= start * (1.0 - 1e-10) {
    any sample in heating.samples { sample.heat(close) >= 1.0 - 1e-9 }
  }

  prove every sample in heating.samples { sample.heat(close) <= 1.0 + 1e-9 } by {
    close_heat(sample, start, close)
  }

  if heating.samples.first_where(sample => sample.heat(start) >= 1.0 - 1e-14) is some(hottest) {
    close_heat(hottest, start, close)
  }
}

proof fn close_heat(sample: Sample, start: F64, close: F64) {
  require 0.0 <= start <= 1.0
    and 0.0 <= close <= start * (1.0 + 1e-10)
    and sample.heat(start) <= 1.0 + 1e-14
  claim sample.heat(close) <= 1.0 + 1e-9
  claim if close >= start * (1.0 - 1e-10) and sample.heat(start) >= 1.0 - 1e-14 {
    sample.heat(close) >= 1.0 - 1e-9
  }
}
