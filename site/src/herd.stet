// A herd, counted by age and sex.
import json { Json }

pub const oldest_age = 15
pub const age_count = oldest_age + 1

// Every animal gets a figure of its own, and this many fit on one side of the pyramid.
pub const most_in_a_row = 60

pub type Age = Int where 0 <= it <= oldest_age
pub type Count = Int where 0 <= it <= most_in_a_row, "Enter a whole number from 0 to 60."
pub type Sex = cow | bull

// The animals of one age.
pub data Group is Json { cows: Count = 0, bulls: Count = 0 }

pub fn Group.size(self) -> Int { @cows + @bulls }

pub fn Group.count(self, sex: Sex) -> Count {
  if sex is :cow { @cows } else { @bulls }
}

// A group's position is its age, so the calves come first.
pub data Herd is Json { groups: [Group; age_count] = [Group {}; age_count] }

pub fn Herd.size(self) -> Int {
  // The year's sum is stated in terms of this, so it has to count every animal once.
  claim result == @groups.sum(group => group.cows + group.bulls)

  @groups.sum(group => group.size())
}

// Whether `other` has at least as many cows, and as many bulls.
pub spec fn Group.fits_in(self, other: Group) -> Bool {
  @cows <= other.cows and @bulls <= other.bulls
}

pub spec fn Herd.fits_in(self, other: Herd) -> Bool {
  every age in 0..age_count { @groups[age].fits_in(other.groups[age]) }
}
