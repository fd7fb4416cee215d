// A record of what each of a tortoise's tufts has been doing for the last two seconds.
import ./contact { Contact }
import ./flex { steps_per_second }
import ./tortoise { Tortoise, tuft_count }

pub const steps_per_sample = steps_per_second / 60
pub const sample_count = 120

// The oldest sample is first, and each has a contact for every tuft.
pub data Footfalls { samples: List<List<Contact>> = [] }

pub fn Footfalls.record(edit self, tortoise: Tortoise) {
  @samples.push(tortoise.tufts.map(tuft => tuft.contact))
  if @samples.size > sample_count { _ = @samples.remove(0) }
}

// How much of the record is this contact, to the nearest percent.
pub fn Footfalls.percent(self, contact: Contact) -> Int {
  total = @samples.size * tuft_count
  if total == 0 { return 0 }
  (100 * @samples.sum(sample => sample.count(it => it == contact)) + total / 2) / total
}
