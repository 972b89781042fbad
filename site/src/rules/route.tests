import random
import ./drawn { among_lakes }
import ./survey { Survey }

// Asking for the very stride that's needed makes every glacier a close call, and not just the few
// whose widest gap happens to be near a meter.
test "among real lakes, she needs just the stride that the actual gaps call for" (seed: u32) {
  set_time_limit(120s)
  var dice = random.new(seed)
  for _ in 0..5 {
    (ice, pools) = among_lakes(edit dice)
    needed = Survey(ice, pools).stride_needed() else panic("a valley's lakes leave a way past")
    ground = Ground(ice, pools)
    expect search(ground, Leeway { longest_step: needed + 1e-6 }) is not none
    expect needed < 1e-6 or search(ground, Leeway { longest_step: needed - 1e-6 }) is none
  }
}
