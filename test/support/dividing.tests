// Splitters for tests of the modules that take them.
import ../../core/splitters { Splitters }

pub fn at_keys(keys: [Int]) -> Splitters {
  var dividers = Splitters.new()
  for key in keys { dividers.add(key) }
  dividers
}
