// A record of what each of a tortoise's tufts has been doing for the last two seconds.
import ./contact { Contact }
import ./flex { steps_per_second }
import ./tortoise { Tortoise, tuft_count }

pub const steps_per_sample = steps_per_second / 60
pub const sample_count = 120

pub type Sample = List<Contact> where it.size == tuft_count

// The oldest sample is first.
pub data Footfalls { samples: List<Sample> = [] }

pub fn Footfalls.record(edit self, tortoise: Tortoise) {
  @samples.push(tortoise.tufts.map(tuft => tuft.contact))
  if @samples.size > sample_count { _ = @samples.remove(0) }
}

fn Footfalls.marks(self, contact: Contact) -> Size {
  @samples.sum(sample => sample.count(it => it == contact))
}

// How much of the record each contact is, in the order of `Contact.all`.
pub fn Footfalls.percents(self) -> [Int; 3] {
  spec all = @samples.size * tuft_count
  claim if all > 0 { result[0] + result[1] + result[2] == 100 }

  // Each is less than a point from its true share, and is 0 if it's nowhere on the tape.
  claim every contact: Contact {
    own = @samples.sum(sample => sample.count(it => it == contact))
    percent = result[Int(contact)]
    if own == 0 { percent == 0 } else { (percent * all - 100 * own).abs() < all }
  }

  total = @samples.size * tuft_count
  if total == 0 { return [0, 0, 0] }
  proof each_mark_counts_once(@samples)
  percents_of([@marks(:gripping), @marks(:slipping), @marks(:lifted)], total)
}

// Each share is rounded down, and the points that are left over go to those that lost most by it.
fn percents_of(counts: [Size; 3], total: Int) -> [Int; 3] {
  proved require counts[0] + counts[1] + counts[2] == total > 0
  claim result[0] + result[1] + result[2] == 100
  claim every i in 0..3 { (result[i] * total - 100 * counts[i]).abs() < total }
  claim every i in 0..3 { counts[i] > 0 or result[i] == 0 }

  var percents = [100 * counts[0] / total, 100 * counts[1] / total, 100 * counts[2] / total]
  losses = [100 * counts[0] % total, 100 * counts[1] % total, 100 * counts[2] % total]
  left_over = 100 - percents[0] - percents[1] - percents[2]

  // No loss is a whole point, so there are enough of them for all that's left over.
  prove losses[0] + losses[1] + losses[2] == left_over * total
  for i in [0, 1, 2].sorted_by(i => -losses[i])[..left_over] { percents[i] += 1 }
  percents
}

proof fn each_mark_counts_once(samples: [Sample]) {
  claim samples.sum(sample => sample.count(it => it == :gripping))
      + samples.sum(sample => sample.count(it => it == :slipping))
      + samples.sum(sample => sample.count(it => it == :lifted))
    == samples.size * tuft_count

  if samples.size > 0 { each_mark_counts_once(samples[..samples.size - 1]) }
}
