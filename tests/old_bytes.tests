// Bytes that earlier releases saved still load. Users keep such bytes, so if these stop loading,
// mend the code and don't save them again.
import codec
import pomdp { Policy, Updater }
import ./helpers/tiger

// The tiger, after 4 backups, from before a policy kept its unfinished search.
const policy = """
  cG9tZHAgcG9saWN5gl6X0daCy2CnsYNlIatpU9uBckdi8QNAuCqBfctVQKAgTI/vLTHA2PcsHIQ0V0DxA0C4KoF9y1VA2Pcs
  HIQ0V0CgIEyP7y0xwPEC2PcsHIQ0V0DY9ywchDRXQGKjA9hflJGg+eLgqJMSVSAcQOJKvQPLfnJVQKIC1TmhoOIwVNMxlwjv
  PwDiAHqVxRntnj8B4tjJFp6TkCpA4p0eaqhx4lNAogLVOaGg4jMzMzMzM+s/AOI0MzMzMzPDPwHiqPT+3GBCLUDiQxmNADiM
  U0CiAtU5oaDiAAAAAAAA4D8A4gAAAAAAAOA/AWCBeWuBckdi8QT7//////8zwPb//////yHAU4/C9Sg8JsCmJeSDnqcpwPEE
  +///////M8D//////79dwPQoXI/CDUHAGMnlP6QCNsCHLT0gTo1o0n9b2NHv0fNYINoHY+KCVWmh0d2Q6zYM2aLBkrgW9uwL
  WZUVlfC1OXbG4mZmZmZmZu4/WCDaB2PiglVpodHdkOs2DNmiwZK4FvbsC1mVFZXwtTl2xmNYIOB3FyQJ7ZcefLyKrz9fyZ/9
  WAbaZbYJczadAAz2oy/GWCCuRPVdtzylm/vrxbYcUl4gPX6ohBQo63VS6KiqrQPC1VggopLl9Gih3eVWiXvxuW0LqbYrw3mU
  tj+MPTnGc/EF+FpjWCCFQ1Lrpguvu37owVY6xoz1n5TTlZwIloin/8yFjxUU71gglNjq8K6EPQ7MJohZqXE8Oymh1RmUIbMY
  RBdwHKk2jJ9YIJTY6vCuhD0OzCaIWalxPDspodUZlCGzGEQXcBypNoyfY1ggfS7LQhhkKSAKhmFcGVdRpiA3pQaIgUrBe5BW
  CTz6LFFYIJTY6vCuhD0OzCaIWalxPDspodUZlCGzGEQXcBypNoyfWCCU2OrwroQ9DswmiFmpcTw7KaHVGZQhsxhEF3AcqTaM
  n1gg+dUcX2vvxShYwLEPVxzpTqcjrtp1v2lGLJOmgEcAmsYO1zxTnoAxOg==
  """

// README.md's tiger, after 100 backups, which end partway through a search.
const unfinished_policy = """
  cG9tZHAgcG9saWN5gl6X0daDy2CnsQTvg2Uhq2lT24FyR2LxAz64KoF9y1VAqCBMj+8tMcDW9ywchDRXQPEDPrgqgX3LVUDW
  9ywchDRXQKggTI/vLTHA8QLW9ywchDRXQNb3LByENFdAYrgeA9hflJGg+eKgorhoW5EWQOKsbaFlbstVQKIC1TmhoOKMGPz/
  ///vPwDiquH1MaA7vz0B4hjJlnZzACZA4rMeWq11dFRAogLVOaGg4m/g6f///+8/AOKhPKx4kR/mPQHiJOZud4QXMEDiTT5R
  /qIuU0CiAtU5oaDic6KC////7z8A4pDijmpjVw8+AeLU25oPpe00QOLhQEbYGvlRQKIC1TmhoOKImDn9///vPwDi/QA6vzsz
  Nj4B4uS7NpndhTlA4t1I37UM01BAogLVOaGg4l9gRvD//+8/AOJOPy1CP3NfPgHiPtfIUkbjPUDiDYT1DmV3T0CiAtU5oaDi
  5iLkpv//7z8A4rtudEb3RoY+AeK6I3R+ZwRBQOLyy+W5oGRNQKIC1TmhoOJl3wwH/v/vPwDi/iWyCTKPrz4B4iMLfRSe/EJA
  4onk3CNqbEtAogLVOaGg4k5+odL0/+8/AOKa/GIDvVrWPgHic+yTWWsWREDiOQPG3pxSSkCiAtU5oaDiHl76qcD/7z8A4qH/
  8NACq/8+AeJL4UpFZxhEQOJhDg/zoFBKQKIC1TmhoOJWTX0lmf7vPwDiQZ8qK6htJj8B4qWNWcmiI0RA4gdiAG9lRUpAogLV
  OaGg4mNreR4Q+O8/AOLbcVIahr9PPwHioKylaFuRFkDiDJ2iZW7LVUCiAtU5oaDiXNa+m/gLlj0A4qBP/////+8/AeIwzpJ2
  cwAmQOIQnlqtdXRUQKIC1TmhoOKq4fUxoDu/PQDijBj8////7z8B4qjGiHeEFzBA4izGSv6iLlNAogLVOaGg4qE8rHiRH+Y9
  AOJv4On////vPwHi9JuZEKXtNEDi2ZAG2Br5UUCiAtU5oaDikOKOamNXDz4A4nOigv///+8/AeJQCMmg3YU5QOLCtfqzDNNQ
  QKIC1TmhoOL9ADq/OzM2PgDiiJg5/f//7z8B4mjLxIdG4z1A4viJd/Rkd09AogLVOaGg4k4/LUI/c18+AOJfYEbw///vPwHi
  nB2NL2gEQUDiENLMCKBkTUCiAtU5oaDiu250RvdGhj4A4uYi5Kb//+8/AeLG5huRovxCQOLmCD6nZWxLQKIC1TmhoOL+JbIJ
  Mo+vPgDiZd8MB/7/7z8B4vaDBXai20RA4rZrVMJljUlAogLVOaGg4pr8YgO9WtY+AOJOfqHS9P/vPwHix4JR7yQqRUDi5WwI
  SeM+SUCiAtU5oaDiof/w0AKr/z4A4h5e+qnA/+8/AeKedwjbICxFQOIOeFFd5zxJQKIC1TmhoOJBnyorqG0mPwDiVk19JZn+
  7z8B4vgjF19cN0VA4rTLQtmrMUlAogLVOaGg4ttxUhqGv08/AOJja3keEPjvPwHi+KKwY9YNSUDitEyp1DFbRUCiAtU5oaDi
  MzMzMzMzwz8A4jMzMzMzM+s/AeILiS6/DTBGQOKjZit5+jhIQKIC1TmhoOI0fUzVOdPvPwDiM2bBWRVjdj8B4sOS0QjwzUdA
  4ulciC8Ym0ZAogLVOaGg4jBU0zGXCO8/AOL+eZXFGe2ePwHi+GZI1Xj/SUDitIgRY49pRECiAtU5oaDiMzMzMzMz6z8A4jMz
  MzMzM8M/AeKtMOE9+RFLQOL/vnj6DldDQKIC1TmhoOIAAAAAAADgPwDiAAAAAAAA4D8B4nNxbw3+NUdA4jt+6ioKM0dAogLV
  OaGg4jNmwVkVY3Y/AOI0fUzVOdPvPwHigQHE7MKySEDiK+6VS0W2RUCiAtU5oaDi/nmVxRntnj8A4jBU0zGXCO8/AWCBeWuB
  ckdi8QUA+fv15J0fQLh4Wn5OmylA+hCIKSAiJMBi+QJJkQswQGvqhFjlNlfA8QVUIQAGTIccQKaxzRwy0iHA6HyDfFBJJ0Cn
  Qb+tG31XwFRW7J1qJDFAh5QOdxJHFtIcVpcymbHJAcD64wLi/Knx0k1iUD/iQr+bWEMsQkAYQGKiAtU5oaDiAAAAAAAA4D8A
  4gAAAAAAAOA/AaIC1TmhoOIzMzMzMzPDPwDiMzMzMzMz6z8Bhy09IE6NaNJ/W9jR79HzWCDaB2PiglVpodHdkOs2DNmiwZK4
  FvbsC1mVFZXwtTl2xuJmZmZmZmbuP1gg2gdj4oJVaaHR3ZDrNgzZosGSuBb27AtZlRWV8LU5dsZjWCDgdxckCe2XHny8iq8/
  X8mf/VgG2mW2CXM2nQAM9qMvxlggrkT1Xbc8pZv768W2HFJeID1+qIQUKOt1Uuioqq0DwtVYIKKS5fRood3lVol78bltC6m2
  K8N5lLY/jD05xnPxBfhaY1gghUNS66YLr7t+6MFWOsaM9Z+U05WcCJaIp//MhY8VFO9YIJTY6vCuhD0OzCaIWalxPDspodUZ
  lCGzGEQXcBypNoyfWCCU2OrwroQ9DswmiFmpcTw7KaHVGZQhsxhEF3AcqTaMn2NYIJTm1Npz1cFpaumQm9xMyCrfd3u1C4/7
  rpJG3dlvSTiVWCCU2OrwroQ9DswmiFmpcTw7KaHVGZQhsxhEF3AcqTaMn1gglNjq8K6EPQ7MJohZqXE8Oymh1RmUIbMYRBdw
  HKk2jJ9YIPnVHF9r78UoWMCxD1cc6U6nI67adb9pRiyTpoBHAJrGyjHTHB5JF6M=
  """

// The tiger, after hearing left 1,000 times.
const belief = """
  cG9tZHAgYmVsaWVmgi09oPlYINoHY+KCVWmh0d2Q6zYM2aLBkrgW9uwLWZUVlfC1OXbGgem5ZACCfEa35uIAAAAAAADgPwEB
  gnxGt+bieOmRa0Cf5j85xQk7+K9mCwPxmw==
  """

fn decoded(base64: Str) -> List<u8> { codec.from_base64(base64) else panic("it's base64") }

test "a policy from an earlier run loads" {
  solution = pomdp.resume(Policy.load(decoded(policy), tiger.model()), max_backups: 0)
  expect solution.lower == -17.418849999999985 and solution.upper == 78.19091810015838
}

test "a policy from an earlier run carries on its unfinished search" {
  model = tiger.from_readme.model()
  resumed = pomdp.resume(Policy.load(decoded(unfinished_policy), model), max_backups: 10_000)
  expect resumed.stop_reason == :reached_target and resumed.backups == 794

  at_once = pomdp.solve(model, max_backups: 10_000)
  expect at_once.backups == 894 and at_once.policy.save() == resumed.policy.save()
}

test "a belief from an earlier run is restored" {
  var updater = Updater(tiger.model())
  updater.restore_belief(decoded(belief))
  expect updater.belief() == [(:left, 1.0), (:right, 5e-324)]
  for _ in 0..1000 { updater.update(:listen, :right) }
  expect updater.probability(:right).is_near(0.5, 1e-9)
}
