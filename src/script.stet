// Which script a volunteer is asked to use.
import ./forecast { Losses }

pub type Script = long | short

// `predicted` is how many of those on hold would be lost if every call got the long script.
pub fn choose(predicted: Losses, limit: Losses) -> Script {
  claim (result is :short) == (predicted > limit)

  if predicted > limit { :short } else { :long }
}

expect choose(1.00, 1.00) == :long
expect choose(1.01, 1.00) == :short
expect choose(0, 0) == :long
