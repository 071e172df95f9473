// A slow, plain version of the rules, for the fixtures' tables and the default tolerances. It calls
// nothing of the program's.

pub table Bottle | label: Str {
  a              | "A"
  a2             | "A2"
  acid           | "Acid"
  blank          | "FB"
}

// `weight` is the micrograms in one microequivalent, or 1 for a substance that has no charge.
pub table Chemical | label: Str | sign: Int | weight: Int {
  calcium          | "Ca"       | 1         | 20
  sodium           | "Na"       | 1         | 23
  sulfate          | "SO4"      | -1        | 48
  cyanide          | "CN"       | 0         | 1
}

// With these, ties at each tolerance are common.
pub table Level | count: Int {
  one           | 1
  nine          | 9
  ten           | 10
  eleven        | 11
  twelve        | 12
}

pub data Entry {
  bottle: Bottle,
  chemical: Chemical,
  is_dissolved: Bool,
  level: Level,
  is_below_limit: Bool,
  is_milligrams: Bool,
  is_second_batch: Bool,
}

pub fn Entry.row(self) -> Text {
  fraction = if @is_dissolved { "dissolved" } else { "total" }
  value = "{if @is_below_limit { "<" } else { "" }}{@level.count * @chemical.weight}"
  unit = if @is_milligrams { "mg/L" } else { "ug/L" }
  "{@bottle.label},{@chemical.label},{fraction},{value},{unit},,B{if @is_second_batch { 2 } else { 1 }}"
}

pub fn without_repeats(entries: [Entry]) -> List<Entry> {
  Map.of(entries, entry => ((entry.bottle, entry.chemical, entry.is_dissolved), entry)).values()
}

fn Entry.most(self) -> Int {
  @level.count * if @is_milligrams { 1000 } else { 1 }
}

fn Entry.least(self) -> Int {
  if @is_below_limit { 0 } else { @most() }
}

// Returns one word for each reason to doubt `entry`, in alphabetical order.
pub fn causes(entry: Entry, entries: [Entry]) -> List<Text> {
  var found = List<Text>()
  if entry.bottle is :blank { return found }
  if entry.chemical is :cyanide and entry.is_second_batch { found.push("holding") }
  if is_summed(entry, entries) and is_unbalanced(entry.bottle, entries) { found.push("balance") }

  for other in entries {
    if other.chemical != entry.chemical { continue }
    if other.bottle is :blank
        and other.is_second_batch == entry.is_second_batch
        and not entry.is_below_limit
        and entry.most() <= 10 * other.least() {
      found.push("blank")
    }

    if other.bottle == entry.bottle
        and (is_over_total(entry, other) or is_over_total(other, entry)) {
      found.push("fractions")
    }

    is_pair = (entry.bottle, other.bottle) is (:a, :a2) | (:a2, :a)
    is_far = is_far_above(entry.least(), other.most()) or is_far_above(other.least(), entry.most())
    if is_pair and other.is_dissolved == entry.is_dissolved and is_far { found.push("pair") }
  }

  found.sorted()
}

fn is_over_total(part: Entry, total: Entry) -> Bool {
  part.is_dissolved and not total.is_dissolved and part.least() > total.most()
}

// 11 and 9 are 20% of their mean apart, and 10% of their sum.
fn is_far_above(a: Int, b: Int) -> Bool { 9 * a > 11 * b }

fn is_summed(entry: Entry, entries: [Entry]) -> Bool {
  has_dissolved = entries.any(
    other => other.bottle == entry.bottle
      and other.chemical == entry.chemical
      and other.is_dissolved
  )
  entry.chemical.sign != 0 and entry.is_dissolved == has_dissolved
}

fn is_unbalanced(bottle: Bottle, entries: [Entry]) -> Bool {
  summed = entries.filter(entry => entry.bottle == bottle and is_summed(entry, entries))
  if summed.count(entry => entry.chemical is :calcium | :sulfate) < 2 { return false }

  hydrogen = if bottle is :acid { 1000 } else { 0 }
  plus = summed.filter(entry => entry.chemical.sign > 0)
  minus = summed.filter(entry => entry.chemical.sign < 0)
  is_far_above(hydrogen + plus.sum(entry => entry.least()), minus.sum(entry => entry.most()))
    or is_far_above(minus.sum(entry => entry.least()), hydrogen + plus.sum(entry => entry.most()))
}
