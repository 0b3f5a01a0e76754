// Clients who are slow to read what they're sent, or who stop reading.
import random
import server/scenarios { wait, write_bytes }
import ../main { with_server }
import ./helpers {
  appeal_row, catch_up, connect_slow_reader, first_call_of, talk_nonstop, last_words, receive, send,
  sign_in, sign_in_producer, start_call, token,
}

with scenarios

// ## Catching up

test "a caller who floods a slow volunteer is refused, and the volunteer stays" {
  with_server(() => {
    sign_in("ann")
    start_call("ann", "a")
    refused = send("a", "say {"x".repeat(1000)}\n".repeat(200)).count("error not-delivered\n")
    expect refused > 0
    expect receive("ann").count("heard ") == 200 - refused
    expect send("ann", "hangup\n") == "ended\n"
  })
}

test "a volunteer who is behind with their reading hangs up at once, and then reads it all" {
  with_server(() => {
    sign_in_producer()
    ann = connect_slow_reader("volunteer {token("ann")}\nready\n")
    expect send("a", "call\n") == "answered ann\n"
    expect first_call_of("bo") == "ready\n"
    heard = talk_nonstop("a", 3000)
    expect heard.lines().size < 1500

    ann.add("hangup\n")
    wait(800ms)
    expect last_words("a") == "ended\n"
    expect receive("bo") == ""
    expect appeal_row(0).contains(" talking=0 finished=1 ")
    expect catch_up(ann) == "paused\nready\ncall 1 long\n{heard}ended\n"
  })
}

// Lines that may come before a hangup, each with its reply and what the other person is told.
const lines_in_a_call: List<(Text, Text, Text)> = [
  ("say Thank you\n", "", "heard Thank you\n"),
  ("oops\r\n", "error bad-command\n", ""),
  ("{"y".repeat(1025)}\n", "error too-long\n", ""),
  ("say {"y".repeat(1020)}\r\n", "", "heard {"y".repeat(1020)}\n"),
  ("{"y".repeat(3000)}\n", "error too-long\n", ""),
]

test "however far behind either side is, their lines take effect in a second and they miss nothing" {
  is_volunteer = each(true, false)
  backlog = each(0, 60, 70, 90, 200)  // The network holds 65 lines.
  var rng = random.new(u64(backlog + each(0..4)))
  with_server(() => {
    greetings = ["volunteer {token("ann")}\nready\n", "call\n"]
    slow = connect_slow_reader(greetings[if is_volunteer { 0 } else { 1 }])
    _ = send("other", greetings[if is_volunteer { 1 } else { 0 }])
    _ = catch_up(slow)
    var for_slow = talk_nonstop("other", backlog), for_other = "", input = ""
    for _ in 0..rng.below(8) {
      (line, reply, passed_on) = lines_in_a_call[rng.below(lines_in_a_call.size)]
      input += line
      for_slow += reply
      for_other += passed_on
    }

    input += "hangup\n"
    pause_at = rng.below(input.size)
    slow.add(input[..pause_at])
    wait(rng.below(3000) * 1ms)
    slow.add(input[pause_at..])
    if rng.below(2) == 0 { Net.shutdown(slow) }
    wait(800ms)
    expect receive("other") == "{for_other}ended\n"
    expect catch_up(slow) == "{for_slow}ended\n"
  })
}

test "a client who floods without reading is made to wait, and then gets every reply" {
  with_server(() => {
    sign_in_producer()
    slow = connect_slow_reader("call\n" + "?\n".repeat(20_000) + "hangup\n")
    wait(10s)
    expect appeal_row(0).contains(" waiting=1 ")
    expect catch_up(slow) == "holding 1\n" + "error bad-command\n".repeat(20_000) + "ended\n"
  })
}

// ## Being dropped

test "a caller who blocks the server's writes for a minute has abandoned" {
  with_server(() => {
    sign_in_producer()
    _ = send("a", "call\n")
    _ = write_bytes("a", "?\n".repeat(10_000), 0s)  // The refusals go unread.
    wait(55s)
    expect appeal_row(0).contains(" waiting=1 talking=0 finished=0 abandoned=0 ")
    wait(10s)
    expect appeal_row(0).contains(" waiting=0 talking=0 finished=0 abandoned=1 ")
  })
}

test "a donor who is behind, and takes nothing for a minute, is dropped" {
  with_server(() => {
    expect first_call_of("ann") == "ready\n"
    donor = connect_slow_reader("call\n")
    _ = talk_nonstop("ann", 200)
    wait(55s)
    donor.add("say Still here\n")
    wait(1s)
    expect receive("ann") == "heard Still here\n"
    wait(5s)
    expect receive("ann") == "ended\n"
  })
}

test "a client who is dropped for blocking writes has their lines carried out first" {
  (greeting, line, figure) = each(
    ("call", "ringback 5550101", " booked=1 "),
    ("producer {token("pat")}", "appeal Ward", " name=Ward"),
  )
  with_server(() => {
    sign_in_producer()
    _ = send("a", "{greeting}\n")
    _ = write_bytes("a", "?\n".repeat(10_000) + "{line}\n", 0s)
    wait(65s)
    expect send("pat", "report\n").contains(figure)
    expect last_words("a") is not none
  })
}
