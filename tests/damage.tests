// Damaged bytes are refused as damaged, and never as a different model or with a panic.
import pomdp { Policy, Updater }
import ./helpers/tiger

// Tries every shorter beginning, and every value of one byte that's added or changed.
fn for_each_damage(saved: [u8], check: fn([u8])) {
  for size in 0..saved.size { check(saved[..size]) }
  for value in 0..256 { check(concat([saved, [u8(value)]])) }

  var changed = copy saved
  for at, original in saved {
    for flips in 1..256 {
      changed[at] = original ^ u8(flips)
      check(changed)
    }

    changed[at] = original
  }
}

fn saved_belief() -> List<u8> {
  var updater = Updater(tiger.model())
  for _ in 0..1000 { updater.update(:listen, :left) }
  updater.save_belief()
}

test "a damaged belief is refused, and the updater's is unchanged" {
  var updater = Updater(tiger.model())
  for_each_damage(saved_belief(), damaged => {
    expect updater.restore_belief(damaged) fails :damaged
    expect updater.belief() == tiger.even
  })
}

fn saved_policy() -> List<u8> { pomdp.solve(tiger.model(), max_backups: 100).policy.save() }

test "a damaged policy is refused" {
  model = tiger.model()
  for_each_damage(saved_policy(), damaged => { expect Policy.load(damaged, model) fails :damaged })
}

test "a belief's bytes are refused as a damaged policy, and a policy's as a damaged belief" {
  expect Policy.load(saved_belief(), tiger.model()) fails :damaged

  var updater = Updater(tiger.model())
  expect updater.restore_belief(saved_policy()) fails :damaged
  expect updater.belief() == tiger.even
}
