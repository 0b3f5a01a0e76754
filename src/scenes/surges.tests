// What the line does about a surge: the short script, and then the reserves.
import server/scenarios { close, wait }
import ../main { with_server }
import ./helpers {
  appeal_row, last_words, receive, send, sign_in, sign_in_producer, stand_by, start_call, surge,
}

with scenarios

// ## Scripts

test "a surge brings the short script, and the long one returns when it's over" {
  with_server(() => {
    sign_in("ann")
    surge(6)
    expect send("ann", "ready\n") == "call 1 short\n"
    for n in 1..5 { close("caller-{n}") }
    wait(1s)
    expect send("ann", "hangup\nready\n") == "ended\ncall 6 long\n"
  })
}

test "the script depends on the limit" {
  (limit, script) = each(("0", "short"), ("0.6", "short"), ("0.7", "long"))
  with_server(["--limit", limit], () => {
    sign_in("ann")
    surge(2)  // The second would wait for one mean patience, which loses 0.63 of a caller.
    expect send("ann", "ready\n") == "call 1 {script}\n"
  })
}

test "a caller with nobody behind them gets the long script, even at a limit of 0" {
  with_server(["--limit", "0", "--patience", "1s"], () => {
    sign_in("ann")
    surge(1)
    wait(1m)
    expect send("ann", "ready\n") == "call 1 long\n"
  })
}

test "a surge doesn't disturb a call that has begun" {
  with_server(() => {
    for name in ["ann", "bo"] { sign_in(name) }
    start_call("ann", "a")
    surge(10)
    wait(5s)
    expect send("bo", "ready\n") == "call 2 short\n"
    expect receive("ann") == ""
  })
}

test "the same queue gets the long script once donors have proved patient" {
  with_server(["--patience", "10s", "--long-call", "30s"], () => {
    sign_in("ann")
    surge(6)
    expect send("ann", "ready\n") == "call 1 short\n"
    wait(3m)
    _ = send("ann", "hangup\n" + "ready\nhangup\n".repeat(5))
    for n in 0..6 { expect last_words("caller-{n}") is not none }

    surge(6)
    expect send("ann", "ready\n") == "call 7 long\n"
  })
}

test "a producer sees what the next script is chosen by" {
  with_server(["--limit", "0.25"], () => {
    sign_in("ann")
    sign_in_producer()
    start_call("ann", "a")
    surge(2)

    // The first would wait 120 s, and the second 164 s or 136 s, at a mean patience of 120 s.
    expect send("pat", "status\n")
      == "line waiting=2 talking=1 on-duty=1 summoned=0 standing-by=0 script=short limit=0.25 long-losses=1.38 long-seconds=120 short-losses=1.31 short-seconds=45 booked=0\nend\n"
  })
}

test "a report predicts losses under the script that the next call would get" {
  // This is the line above, which would lose 1.38 under the long script and 1.31 under the short.
  (limit, predicted) = each(("1.37", "1.31"), ("1.38", "1.38"))
  with_server(["--limit", limit], () => {
    sign_in("ann")
    sign_in_producer()
    start_call("ann", "a")
    surge(2)
    expect appeal_row(0).contains(" predicted={predicted} losses={predicted} ")
  })
}

// ## Reserves

test "no reserve is summoned while the short script is enough" {
  with_server(["--limit", "1.5", "--short-call", "10s"], () => {
    sign_in("ann")
    stand_by("bo")
    surge(5)
    expect send("ann", "ready\n") == "call 1 short\n"
    wait(5s)
    expect receive("bo") == ""
  })
}

test "a surge summons as many reserves as it needs, and they're stood down afterward" {
  with_server(["--long-call", "5m"], () => {
    sign_in("ann")
    for name in ["bo", "cy"] { stand_by(name) }
    start_call("ann", "a")
    surge(2)
    wait(5s)
    expect receive("bo") == "summoned\n"
    expect receive("cy") == ""

    expect send("bo", "ready\n").starts_with("call 2 ")
    expect send("bo", "hangup\nready\nhangup\nready\n") == "ended\ncall 3 long\nended\nready\n"
    wait(58s)
    expect receive("bo") == ""
    wait(3s)
    expect receive("bo") == "standing-by\n"
    expect receive("cy") == ""
  })
}

test "a lone caller isn't left with nobody on duty, whatever the limit" {
  with_server(["--limit", "100"], () => {
    for name in ["bo", "cy"] { stand_by(name) }
    surge(1)
    wait(2s)
    expect [receive("bo"), receive("cy")] == ["summoned\n", ""]
  })
}

test "with a volunteer on duty, a lone caller only brings a reserve if the limit is below 1" {
  is_limit_low = each(true, false)
  flags: List<Str> = if is_limit_low { ["--limit", "0.5"] } else { [] }
  with_server(flags, () => {
    sign_in("ann")
    start_call("ann", "a")
    stand_by("bo")
    surge(1)
    wait(if is_limit_low { 1700ms } else { 10s })
    expect receive("bo") == if is_limit_low { "summoned\n" } else { "" }
  })
}

test "no more reserves are on their way than there are callers on hold" {
  // No number of reserves could meet this limit.
  with_server(["--limit", "0"], () => {
    for name in ["ann", "bo", "cy"] { stand_by(name) }
    surge(1)
    wait(5s)
    expect ["ann", "bo", "cy"].map(name => receive(name)) == ["summoned\n", "", ""]
    _ = send("b", "call\n")
    wait(5s)
    expect ["ann", "bo", "cy"].map(name => receive(name)) == ["", "summoned\n", ""]
  })
}

test "a reserve who says reserve twice keeps their turn" {
  with_server(() => {
    for name in ["bo", "cy"] { stand_by(name) }
    expect send("bo", "reserve\n") == "standing-by\n"
    surge(1)
    wait(2s)
    expect [receive("bo"), receive("cy")] == ["summoned\n", ""]
  })
}

test "when a reserve doesn't come, the next is summoned" {
  with_server(() => {
    for name in ["bo", "cy"] { stand_by(name) }
    surge(1)
    wait(29s)
    expect [receive("bo"), receive("cy")] == ["summoned\n", ""]
    wait(3s)
    expect [receive("bo"), receive("cy")] == ["paused\n", "summoned\n"]
  })
}

test "a reserve only gets a call when no other volunteer is ready, and isn't stood down in one" {
  with_server(() => {
    stand_by("bo")
    sign_in("ann")
    for name in ["bo", "ann"] { _ = send(name, "ready\n") }
    expect send("a", "call\n") == "answered ann\n"
    expect send("b", "call\n") == "answered bo\n"
    wait(2m)
    expect receive("bo") == "call 2 long\n"
  })
}
