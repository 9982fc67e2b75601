test "a roster skips the devices that it hasn't heard of" {
  roster = Roster(2).with_newcomer(4, sponsor: 1)
  expect roster.devices() == [0, 1, 4]
  expect roster.sponsor_of(4) == 1 and roster.sponsor_of(each(0, 3, 5)) is none
}

test "rosters merge to the same one in either order, which is up to date with both" {
  first = Roster(2).with_newcomer(2, sponsor: 0).with_newcomer(4, sponsor: 2)
  second = Roster(2).with_newcomer(3, sponsor: 1)
  expect not first.is_up_to_date_with(second) and not second.is_up_to_date_with(first)

  both = first.merged(second)
  expect both.devices() == [0, 1, 2, 3, 4]
  expect both == second.merged(first) and both == both.merged(first)
  expect both.is_up_to_date_with(first) and both.is_up_to_date_with(second)
  expect not first.is_up_to_date_with(both)
}

test "old news doesn't put a device back in service" {
  retired = Roster(3).with_standing(1, :retired)
  wiped = retired.with_standing(1, :wiped)
  expect retired.merged(Roster(3)) == retired and not Roster(3).is_up_to_date_with(retired)
  expect wiped.merged(retired) == wiped and retired.merged(wiped) == wiped
  expect wiped.is_up_to_date_with(retired) and not retired.is_up_to_date_with(wiped)
  expect wiped.standing_of(each(0, 2)) == :in_service
}
