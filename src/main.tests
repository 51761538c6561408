// Takes the server and the plain model in model/ through the same drawn steps.
import random
import server/scenarios
import ./model/comparisons
import ./model/steps
import ./scenes { test_keys, with_people }

with scenarios, Keys, keys.KeyChecks = test_keys()

test "after each step, the records, the statements and the proposal agree with a plain model" (
  seed: u64,
) {
  set_time_limit(5m)
  with_people(people => {
    var rng = random.new(seed)
    var model = steps.enter_first_leases(people, edit rng)
    for _ in 0..50 {
      steps.play_round(edit model, people, edit rng)
      comparisons.expect_agreement(model, people, edit rng)
    }
  })
}
