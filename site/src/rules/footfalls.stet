// A record of what each of a tortoise's tufts has been doing for the last two seconds.
import ./contact { Contact }
import ./flex { steps_per_second }
import ./tortoise { Tortoise, tuft_count }

pub const steps_per_sample = steps_per_second / 60
pub const sample_count = 120

pub type Sample = List<Contact> where it.size == tuft_count

// The oldest sample is first.
pub data Footfalls { samples: List<Sample> = [] }

pub fn Footfalls.record(edit self, tortoise: Tortoise) {
  @samples.push(tortoise.tufts.map(tuft => tuft.contact))
  if @samples.size > sample_count { _ = @samples.remove(0) }
}

// How much of the record is this contact, to the nearest percent.
pub fn Footfalls.percent(self, contact: Contact) -> Int {
  total = @samples.size * tuft_count
  if total == 0 { return 0 }
  (100 * @samples.sum(sample => sample.count(it => it == contact)) + total / 2) / total
}

// The figures total 100, and each is less than a point from its true share, so a contact that's
// nowhere on the tape gets 0. On an empty tape they all do.
pub proof fn percents_are_true(tape: Footfalls, contact: Contact) {
  spec total = tape.samples.size * tuft_count
  spec marks = tape.samples.sum(sample => sample.count(it => it == contact))
  claim if total > 0 {
    tape.percent(:gripping) + tape.percent(:slipping) + tape.percent(:lifted) == 100
  }

  claim if total > 0 { (tape.percent(contact) * total - 100 * marks).abs() < total }
  claim if marks == 0 { tape.percent(contact) == 0 }
}
