// Bytes that an earlier run saved, with the first version of the format. Users keep such bytes, so
// if these stop loading, mend the code and don't save them again.
import codec
import pomdp { Policy, Updater }
import ./tiger

// The tiger, after 4 backups.
const policy = """
  cG9tZHAgcG9saWN5gl6X0daCy2CnsYNlIatpU9uBckdi8QNAuCqBfctVQKAgTI/vLTHA2PcsHIQ0V0DxA0C4KoF9y1VA2Pcs
  HIQ0V0CgIEyP7y0xwPEC2PcsHIQ0V0DY9ywchDRXQGKjA9hflJGg+eLgqJMSVSAcQOJKvQPLfnJVQKIC1TmhoOIwVNMxlwjv
  PwDiAHqVxRntnj8B4tjJFp6TkCpA4p0eaqhx4lNAogLVOaGg4jMzMzMzM+s/AOI0MzMzMzPDPwHiqPT+3GBCLUDiQxmNADiM
  U0CiAtU5oaDiAAAAAAAA4D8A4gAAAAAAAOA/AWCBeWuBckdi8QT7//////8zwPb//////yHAU4/C9Sg8JsCmJeSDnqcpwPEE
  +///////M8D//////79dwPQoXI/CDUHAGMnlP6QCNsCHLT0gTo1o0n9b2NHv0fNYINoHY+KCVWmh0d2Q6zYM2aLBkrgW9uwL
  WZUVlfC1OXbG4mZmZmZmZu4/WCDaB2PiglVpodHdkOs2DNmiwZK4FvbsC1mVFZXwtTl2xmNYIOB3FyQJ7ZcefLyKrz9fyZ/9
  WAbaZbYJczadAAz2oy/GWCCuRPVdtzylm/vrxbYcUl4gPX6ohBQo63VS6KiqrQPC1VggopLl9Gih3eVWiXvxuW0LqbYrw3mU
  tj+MPTnGc/EF+FpjWCCFQ1Lrpguvu37owVY6xoz1n5TTlZwIloin/8yFjxUU71gglNjq8K6EPQ7MJohZqXE8Oymh1RmUIbMY
  RBdwHKk2jJ9YIJTY6vCuhD0OzCaIWalxPDspodUZlCGzGEQXcBypNoyfY1ggfS7LQhhkKSAKhmFcGVdRpiA3pQaIgUrBe5BW
  CTz6LFFYIJTY6vCuhD0OzCaIWalxPDspodUZlCGzGEQXcBypNoyfWCCU2OrwroQ9DswmiFmpcTw7KaHVGZQhsxhEF3AcqTaM
  n1gg+dUcX2vvxShYwLEPVxzpTqcjrtp1v2lGLJOmgEcAmsYO1zxTnoAxOg==
  """

// The tiger, after hearing left 1,000 times.
const belief = """
  cG9tZHAgYmVsaWVmgi09oPlYINoHY+KCVWmh0d2Q6zYM2aLBkrgW9uwLWZUVlfC1OXbGgem5ZACCfEa35uIAAAAAAADgPwEB
  gnxGt+bieOmRa0Cf5j85xQk7+K9mCwPxmw==
  """

fn decoded(base64: Str) -> List<u8> { codec.from_base64(base64) else panic("it's base64") }

test "a policy from an earlier run loads" {
  solution = pomdp.resume(Policy.load(decoded(policy), tiger.model()), max_backups: 0)
  expect solution.lower == -17.418849999999985 and solution.upper == 78.19091810015838
}

test "a belief from an earlier run is restored" {
  var updater = Updater(tiger.model())
  updater.restore_belief(decoded(belief))
  expect updater.belief() == [(:left, 1.0), (:right, 5e-324)]
  for _ in 0..1000 { updater.update(:listen, :right) }
  expect updater.probability(:right).is_near(0.5, 1e-9)
}
