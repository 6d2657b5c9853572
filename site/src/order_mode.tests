// The moves that order_mode.stet lists. src/wait_or_order.tests makes them through the page.

const has_room = Situation {
  is_open: true,
  revision: 1,
  has_asked_to_wait: false,
  is_refused: false,
  has_chosen_space: false,
  has_typed_limit: false,
  is_blank: false,
}

test "a part with no room is ordered if its member makes it fit, and asks if the sheet does" {
  full = Situation { ..has_room, is_refused: true }
  offered = full.renew(none)
  expect full.mode(offered) is :no_room
  expect has_room.renew(offered) is none and has_room.mode(none) is :ordering

  freed = Situation { ..has_room, revision: 2 }
  expect freed.renew(offered) == offered and freed.mode(offered) is :choosing(_)
  expect Situation { ..freed, has_chosen_space: true }.mode(offered) is :ordering
}

test "a reopening asks only if a part was waiting" {
  is_blank = each(false, true)
  locked = Situation { ..has_room, is_open: false, is_blank }
  asked = Situation { ..locked, has_asked_to_wait: true }
  offered = asked.renew(none)
  expect locked.mode(none) is :closed and asked.mode(offered) is :waiting

  reopened = Situation { ..has_room, revision: 2, is_blank }
  mode = reopened.mode(reopened.renew(offered))
  expect if is_blank { mode is :ordering } else { mode is :choosing(_) }
}
