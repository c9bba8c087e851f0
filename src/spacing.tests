import ./days
import ./helpers { answer_to }

// The suggested dates of Rex's doses.
fn doses(lasts: Int, arrival: Str, lines: Str) -> List<Text> {
  answer = answer_to(
    "step flu by vet lasts {lasts} days: Flu\nenter A\nflu before arrival",
    "leave {arrival} arrive {arrival} enter A\npet Rex born 2020-01-01\n{lines}",
  )
  answer.plan().appointments.map(it => copy days.show(it.day)[9..])
}

test "half is rounded up" {
  expect doses(each(29, 30), "2027-02-09", "done flu 2027-01-08") == ["01-23"]
  expect doses(31, "2027-02-09", "done flu 2027-01-08") == ["01-24"]
}

test "`until` doesn't change the half, though it may end the wait sooner" {
  expect doses(30, "2027-02-09", "done flu 2027-01-08 until 2027-01-26") == ["01-23"]
  expect doses(30, "2027-02-09", "done flu 2027-01-08 until 2027-01-12") == ["01-12"]
  expect doses(30, "2027-02-09", "done flu 2026-06-01 until 2027-02-08") == ["01-10"]
}

test "if two boosters can't both wait until halfway, the earlier one does" {
  lines = """
    done flu 2027-01-08 until 2027-01-24
    closed vet 2027-01-09 to 2027-01-11
    closed vet 2027-02-01 to 2027-02-28
    """
  expect doses(30, "2027-02-28", lines) == ["01-23", "01-31"]
}

test "a booster after a booked one waits from its day" {
  expect doses(30, "2027-03-12", "done flu 2027-01-08\nbooked flu 2027-02-05") == ["02-05", "02-20"]
}

test "room for a delay comes first" {
  // To wait until halfway, the booster has to be on the day after Rex lands in A.
  (wanted_delay, date) = each((Size(1), "Sat 2027-01-23"), (Size(2), "Wed 2027-01-20"))
  answer = answer_to(
    "step flu by vet lasts 30 days: Flu\nenter A\nnothing required\nenter B\nflu before arrival",
    """
      leave 2027-01-21 arrive 2027-01-22 enter A
      leave 2027-02-09 arrive 2027-02-09 enter B
      closed vet 2027-01-24 to 2027-02-09
      pet Rex born 2020-01-01
      done flu 2027-01-08
      """,
    wanted_delay,
  )
  expect answer.plan().appointments.map(it => days.show(it.day)) == [date]
}
