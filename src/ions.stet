// Adds up the charge of a sample's ions. Charges are in picoequivalents per liter.
import ./comparisons { Percent }
import ./month { Ion, Measurement, Ph, Sample }
import ./readings { Reading, Span }

pub data Term { ion: Ion, measurement: Measurement }

// `terms` has one result for each ion that was measured in the sample.
pub data Balance { sample: Frozen<Sample>, terms: List<Term> }

// The least and the most charge that a term allows. One that wasn't detected may have none.
pub spec fn Term.least(self) -> i128 {
  if not @measurement.reading.is_detected() { return 0 }
  @measurement.reading.amount() * Int(@ion.charge).abs() / @ion.molar_mass.units
}

pub spec fn Term.most(self) -> i128 {
  mass = @ion.molar_mass.units
  (@measurement.reading.amount() * Int(@ion.charge).abs() + mass - 1) / mass
}

pub spec fn Balance.cations(self) -> [Term] { @terms.filter(term => term.ion.charge > 0) }
pub spec fn Balance.anions(self) -> [Term] { @terms.filter(term => term.ion.charge < 0) }

pub fn Balance.has_failed(self, tolerance: Percent) -> Bool {
  // **Ion balance, from the results.** It fails exactly when no sums that they allow would pass.
  claim result == every p: i128, n: i128 {
    if @allows_sums(p, n) { not comparisons.are_balanced(p, n, tolerance) }
  }

  comparisons.is_unbalanced(@positive(), @negative(), tolerance)
}

pub spec fn Balance.allows_sums(self, positive: i128, negative: i128) -> Bool {
  @cations().sum(term => term.least()) + @hydrogen().low
      <= positive
      <= @cations().sum(term => term.most()) + @hydrogen().high
    and @anions().sum(term => term.least()) <= negative <= @anions().sum(term => term.most())
}

// Water that's in balance is never failed, whatever it really holds below the detection limits.
// Each ion's charge may be rounded either way.
pub proof fn balanced_water_passes(
  balance: Balance,
  tolerance: Percent,
  true_amount: fn(Term) -> i128,
  true_charge: fn(Term) -> i128,
  hydrogen: i128,
  positive: i128,
  negative: i128,
) {
  require every term in balance.terms { term.measurement.reading.span().holds(true_amount(term)) }
  require every term in balance.terms {
    -term.ion.molar_mass.units
      < true_charge(term) * term.ion.molar_mass.units
        - true_amount(term) * Int(term.ion.charge).abs()
      < term.ion.molar_mass.units
  }

  require balance.hydrogen().holds(hydrogen)
  require positive == balance.cations().sum(true_charge) + hydrogen
  require negative == balance.anions().sum(true_charge)

  claim if comparisons.are_balanced(positive, negative, tolerance) {
    not balance.has_failed(tolerance)
  }

  prove every term in balance.terms { term.least() <= true_charge(term) <= term.most() }
  prove balance.allows_sums(positive, negative)
}

// Acid mine water carries much of its positive charge as hydrogen ions, which the pH measures.
pub fn Balance.positive(self) -> Span {
  // **The positive sum.**
  claim result.low == @cations().sum(term => term.least()) + @hydrogen().low
  claim result.high == @cations().sum(term => term.most()) + @hydrogen().high

  measured = total_charge(@terms.filter(term => term.ion.charge > 0))
  hydrogen = @hydrogen()
  Span { low: measured.low + hydrogen.low, high: measured.high + hydrogen.high }
}

pub fn Balance.negative(self) -> Span {
  // **The negative sum.**
  claim result.low == @anions().sum(term => term.least())
  claim result.high == @anions().sum(term => term.most())

  total_charge(@terms.filter(term => term.ion.charge < 0))
}

pub fn Balance.hydrogen(self) -> Span {
  if @sample.ph is some(ph) { hydrogen_charge(ph) } else { Span { low: 0, high: 0 } }
}

// Hydrogen ions are positive, so leaving them out can only explain too little positive charge.
pub fn Balance.may_lack_hydrogen(self) -> Bool {
  @sample.ph is none and @negative().low > @positive().high
}

fn total_charge(terms: [Term]) -> Span {
  claim result.low == terms.sum(term => term.least())
  claim result.high == terms.sum(term => term.most())

  var total = Span { low: 0, high: 0 }
  for at, term in terms {
    invariant total.low == terms[..at].sum(done => done.least())
    invariant total.high == terms[..at].sum(done => done.most())

    part = charge(term.measurement.reading, term.ion)
    total = Span { low: total.low + part.low, high: total.high + part.high }
  }

  total
}

fn charge(reading: Reading, ion: Ion) -> Span {
  // **Rounding.** Each end is rounded outward, by less than one, so rounding never fails a balance.
  claim 0
    <= reading.span().low * Int(ion.charge).abs() - result.low * ion.molar_mass.units
    < ion.molar_mass.units
  claim 0
    <= result.high * ion.molar_mass.units - reading.span().high * Int(ion.charge).abs()
    < ion.molar_mass.units

  // An Amount is in 1e-18 g/L and the mass in 1e-6 g/mol, so their quotient is in 1e-12 mol/L.
  amount = reading.span()
  valence = Int(ion.charge).abs()
  mass = ion.molar_mass.units
  Span { low: amount.low * valence / mass, high: (amount.high * valence + mass - 1) / mass }
}

fn hydrogen_charge(ph: Ph) -> Span {
  picomoles = F64(10).pow(12 - F64(ph))
  low = picomoles.floor().to_int() else panic("a pH of -4 is only 1e16 pmol/L")
  Span { low, high: if F64(low) < picomoles { low + 1 } else { low } }
}
