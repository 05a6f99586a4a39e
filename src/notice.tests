import ./samples { minute }

test "a notice that an earlier release saved keeps its objection and its ruling" {
  signed = Signature { member: "dee", at: minute(3) }
  ruling = Ruling { signed, verdict: each(Verdict.all), reason: "I read the logs" }
  (at, statement) = (minute(2), Private<Remark>("ann", "I won fairly"))
  (issued, deadline) = (minute(1), minute(61))
  loss = PrizeMove { player: "ann", before: 1, after: none }
  var saved = NoticeV1 { incident: "lag", loss, issued, deadline }
  var expected = Notice { incident: "lag", loss, issued, deadline }
  expect Notice.upgrade(saved) == expected

  saved.objection = ObjectionV1 { at, statement }
  expected.objection = Objection { at, statement }
  expect Notice.upgrade(saved) == expected

  saved.objection = ObjectionV1 { at, statement, ruling }
  expected.ruling = ruling
  expect Notice.upgrade(saved) == expected
}
