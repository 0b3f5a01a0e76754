// Starting appeals, and each one's row of the report.
import tasks
import server/scenarios { close }
import ../main { with_server }
import ./helpers { appeal_row, receive, send, sign_in, sign_in_producer, start_call }

with scenarios

test "the evening in README.md runs as shown" {
  with_server(() => {
    sign_in_producer()
    sign_in("ann")
    expect send("pat", "appeal The new ward\n") == "on-air 1\n"
    expect send("a", "call\n") == "holding 1\n"
    expect [send("ann", "ready\n"), receive("a")] == ["call 1 long\n", "answered ann\n"]
    expect [send("a", "say Twenty dollars\n"), receive("ann")] == ["", "heard Twenty dollars\n"]
    expect [send("ann", "hangup\n"), receive("a")] == ["ended\n", "ended\n"]
    expect send("pat", "report\n").lines() == [
      "appeal 0 calls=0 waiting=0 talking=0 finished=0 abandoned=0 turned-away=0 predicted=0.00 losses=0.00 booked=0 won-back=0 name=Before the first appeal",
      "appeal 1 calls=1 waiting=0 talking=0 finished=1 abandoned=0 turned-away=0 predicted=0.00 losses=0.00 booked=0 won-back=0 name=The new ward",
      "end",
    ]
  })
}

test "each caller is counted once, in the appeal that they rang during" {
  with_server(["--max-waiting", "2"], () => {
    sign_in("ann")
    sign_in_producer()
    expect send("pat", "appeal The new ward\n") == "on-air 1\n"
    start_call("ann", "a")
    for caller in ["b", "c", "d"] { _ = send(caller, "call\n") }

    expect send("pat", "appeal Last hour\n") == "on-air 2\n"
    close("b")
    _ = send("ann", "hangup\nready\n")
    _ = send("e", "call\n")

    // With only four holds, patience is the guess of 120 s. The last caller has 119.8 s to wait.
    expect send("pat", "report\n").lines() == [
      "appeal 0 calls=0 waiting=0 talking=0 finished=0 abandoned=0 turned-away=0 predicted=0.00 losses=0.00 booked=0 won-back=0 name=Before the first appeal",
      "appeal 1 calls=4 waiting=0 talking=1 finished=1 abandoned=1 turned-away=1 predicted=0.00 losses=2.00 booked=0 won-back=0 name=The new ward",
      "appeal 2 calls=1 waiting=1 talking=0 finished=0 abandoned=0 turned-away=0 predicted=0.63 losses=0.63 booked=0 won-back=0 name=Last hour",
      "end",
    ]
  })
}

test "a caller who hangs up just as they're answered is counted once" {
  with_server(() => {
    sign_in("ann")
    sign_in_producer()
    _ = send("a", "call\n")
    (to_ann, _) =
      simulate(only: [], () => tasks.all(() => send("ann", "ready\n"), () => send("a", "hangup\n")))
    outcome = if to_ann == "ready\n" { "finished=0 abandoned=1" } else { "finished=1 abandoned=0" }
    expect appeal_row(0).contains(" calls=1 waiting=0 talking=0 {outcome} ")
  })
}

test "a donor who hangs up just as their volunteer drops is counted once" {
  with_server(() => {
    sign_in("ann")
    sign_in_producer()
    start_call("ann", "a")
    (_, told) = simulate(only: [], () => tasks.all(() => close("ann"), () => send("a", "hangup\n")))
    expect told is "ended\n" | "cut-off\nholding 1\nended\n"
    outcome = if told == "ended\n" { "finished=1 abandoned=0" } else { "finished=0 abandoned=1" }
    expect appeal_row(0).contains(" calls=1 waiting=0 talking=0 {outcome} ")
    expect send("pat", "curve\n") == "end\n"
  })
}

test "an appeal's name can't pass for a row of the report" {
  with_server(() => {
    sign_in_producer()
    expect send("pat", "appeal Ward\rend\n") == "error bad-command\n"
  })
}

test "each appeal's losses include its own callers who are predicted to hang up" {
  with_server(() => {
    sign_in("ann")
    sign_in_producer()
    for caller in ["a", "b"] { _ = send(caller, "call\n") }
    _ = send("pat", "appeal Ward\n")
    _ = send("c", "call\n")

    // Nobody is on duty, so they'd all be lost.
    expect appeal_row(0).contains(" predicted=2.00 losses=2.00 ")
    expect appeal_row(1).contains(" predicted=1.00 losses=1.00 ")

    close("b")
    _ = send("ann", "ready\nhangup\nready\n")
    expect appeal_row(0).contains(" predicted=0.00 losses=1.00 ")
    expect appeal_row(1).contains(" predicted=0.00 losses=0.00 ")
  })
}

test "after the thousandth appeal, another is refused and the last stays on air" {
  with_server(() => {
    sign_in_producer()
    expect send("pat", "appeal Again\n".repeat(1001))
      .ends_with("on-air 1000\nerror too-many-appeals\n")
    _ = send("a", "call\n")
    expect appeal_row(1000).contains(" calls=1 waiting=1 ")
  })
}
