// What these programs share.
import kilnfilter { Temperature }
import random
import /bench/made_up

// The longest log that's tried, at a reading a second.
pub const year = 365 * 86_400

// A `main` that fails with this logs the complaint, and exits with 1.
pub type Failed { complaint: Text }

pub Failed is Shown {
  fn text(self) -> Text { @complaint }
}

pub fn check(passes: Bool, complaint: Str) {
  if not passes { fail Failed { complaint } }
}

pub fn lengths_up_to(longest: Size) -> List<Size> {
  List.filled_by(longest + 1, size => Size(size))
}

// Tries a random log of each length. They start at different places in memory, as slices can.
pub fn at_each_length(lengths: [Size], check_log: fn([Temperature]) fails Failed) {
  var rng = random.new(1222)
  for size in lengths {
    skipped = rng.below(64)
    check_log(made_up.random_log(edit rng, skipped + size)[skipped..])
  }
}
