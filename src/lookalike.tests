test "a message that looks like a last line, a watch's line or a record's line is found" {
  expect passes_for_another_line(
    each(
      "OK",
      "OK 5",
      "OKAY",
      "ERR down",
      "ERROR: hot",
      "watching",
      "watching ",
      "disputed unit=7 boot=1",
      "message=2 misfit: <5800>",
      "message=? torn: <01>",
      "message=1 unannounced: <>",
      "message=1 disputed: <>",
      "message=1 no_dictionary: <>",
      "message=1 unknown_message: <>",
      "message=1 ok: OK 5",
      "2027-01-07T09:00:00.000Z unit=7 boot=1 seq=0 message=1 ok: Brake fault",
    )
  )
}

test "a message that only shares some words with another line isn't" {
  expect not passes_for_another_line(
    each(
      "",
      "O",
      "ER",
      "Ok",
      "ok: 5",
      "Error",
      "Brakes OK",
      "watching the door",
      "disputed",
      "disputed unit=km",
      "message=5 sent",
      "Got message=2 misfit: <5800>",
      "Link unit=7 ok: yes",
      "2027-01-07T09:00:00Z",
      "2027-01-07T09:00:00Z unit=7 woke",
    )
  )
}
