// Adds up the charge of a sample's ions. Charges are in picoequivalents per liter.
import ./month { Ion, Measurement, Ph, Sample }
import ./readings { Reading, Span }

pub data Term { ion: Ion, measurement: Measurement }

// `terms` has one result for each ion that was measured in the sample.
pub data Balance { sample: Frozen<Sample>, terms: List<Term> }

// Acid mine water carries much of its positive charge as hydrogen ions, which the pH measures.
pub fn Balance.positive(self) -> Span {
  measured = total_charge(@terms.filter(term => term.ion.charge > 0))
  ph = @sample.ph else return measured
  hydrogen = hydrogen_charge(ph)
  Span { low: measured.low + hydrogen.low, high: measured.high + hydrogen.high }
}

pub fn Balance.negative(self) -> Span { total_charge(@terms.filter(term => term.ion.charge < 0)) }

fn total_charge(terms: [Term]) -> Span {
  var total = Span { low: 0, high: 0 }
  for term in terms {
    part = charge(term.measurement.reading, term.ion)
    total = Span { low: total.low + part.low, high: total.high + part.high }
  }

  total
}

fn charge(reading: Reading, ion: Ion) -> Span {
  // **Rounding.** Each end is rounded outward, by less than one, so rounding never fails a balance.
  claim 0
    <= reading.span().low * Int(ion.charge).abs() - result.low * ion.molar_mass.units
    < ion.molar_mass.units
  claim 0
    <= result.high * ion.molar_mass.units - reading.span().high * Int(ion.charge).abs()
    < ion.molar_mass.units

  // An Amount is in 1e-18 g/L and the mass in 1e-6 g/mol, so their quotient is in 1e-12 mol/L.
  amount = reading.span()
  valence = Int(ion.charge).abs()
  mass = ion.molar_mass.units
  Span { low: amount.low * valence / mass, high: (amount.high * valence + mass - 1) / mass }
}

fn hydrogen_charge(ph: Ph) -> Span {
  picomoles = F64(10).pow(12 - F64(ph))
  low = picomoles.floor().to_int() else panic("a pH of -4 is only 1e16 pmol/L")
  Span { low, high: if F64(low) < picomoles { low + 1 } else { low } }
}
