// What the caller and its devices send each other, with the test playing one end.
import json
import server/scenarios { close, listen_at, wait, write }
import /src/main { ask, report, rings, start_beeper, start_caller, wait_until, with_list }
import /src/protocol

// Sends text on a named connection, and returns the lines that come back at once.
fn send(connection: Str, text: Str) -> List<Text> {
  write(connection, text, 300ms).map(reply => reply.body).join("").lines().map(line => copy line)
}

test "a board that reconnects is sent the present, and nothing that it missed" with scenarios {
  with_list(() => {
    _ = start_caller()
    wait_until(10s + 100ms)
    expect send("board", `{"box":2}` + "\n") == [
      `{"show":{"box":2,"clock":"09:00:10","start":"09:02","is_held":false,`
        + `"runners":[{"bib":"1","name":"Ann","course":"BLUE"}]}}`,
    ]

    close("board")
    wait_until(2m + 30s + 100ms)
    expect send("board", `{"box":2}` + "\n") == [
      `{"show":{"box":2,"clock":"09:02:30","start":"09:04","is_held":false,`
        + `"runners":[{"bib":"3","name":"Cy","course":"BLUE"}]}}`,
    ]
  })
}

test "a device that talks nonsense is turned away" with scenarios {
  with_list(() => {
    caller = start_caller()
    wait(1s)
    expect send("a", `{"box":4}` + "\n") == [`{"refused":"there's no box 4"}`]
    expect send("b", "hello\n") == [`{"refused":"that isn't a message"}`]
    expect send("c", "x".repeat(2000)) == [`{"refused":"that message is too long"}`]
    expect ask(caller, "status").ends_with("0 boards, 0 beepers")
  })
}

test "a deadline is on the beeper's own clock, and its answer decides the report" with scenarios {
  (answer, row) = each(
    (`{"played":542}`, "09:02 given 1"),
    (`{"skipped":542}`, "09:02 MISSED 1"),
    (`{"played":541}`, "09:02 UNCONFIRMED 1"),
  )
  with_list(() => {
    caller = start_caller()
    wait_until(2m - 500ms)
    expect send("beeper", `{"clock":7000}` + "\n") == [`"alive"`]
    wait(500ms)
    order = json.parse(send("beeper", "")[0])
    expect order.at("beep").at("minute").int() == 542
    expect 7730 <= order.at("beep").at("until").int() < 7750
    _ = send("beeper", answer + "\n")
    wait(4s)
    expect report(caller) == [row]
  })
}

test "a beeper skips an order that was held up on its way" with scenarios {
  (delay, answer, rung) = each((0s, `{"played":542}`, "GO"), (1s, `{"skipped":542}`, ""))
  with_list(() => {
    listen_at("caller", 8090)
    bell = start_beeper()
    until = json.parse(send("caller", "")[0]).at("clock").int() + 1000
    wait(delay)
    order = protocol.ToDevice.beep(protocol.Order { minute: 542, tone: :long, until })
    expect send("caller", order.line()).has(answer)
    expect rings(bell) == rung
  })
}
