// Reads a benchmark's arguments, which are the sizes of map to try.

// Calls `run` with each size, or with each default if there are no arguments. Returns the exit
// code.
pub fn run_each_size(defaults: [Int], run: fn(Int)) -> u8 {
  var sizes = List<Int>()
  for argument in Env.args() {
    size = argument.to_int() else 0
    if size < 1 {
      Log.line("a size has to be a whole number above 0")
      return 2
    }

    sizes.push(size)
  }

  for size in if sizes.is_empty() { defaults } else { sizes } { run(size) }
  0
}
