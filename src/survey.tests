test status_after_read {
  :absent       => :absent
  :damaged      => :damaged
  :refused(500) => :unreadable
  :timed_out    => :unreadable
  :refused(403) => :unreadable
  :no_answer    => :unreadable
  :given_up     => :unreachable
}

test "a trouble of our own says nothing about a copy" {
  expect status_after_read(:out_of_connections) fails :out_of_connections
  expect status_after_read(:canceled) fails :canceled
}
