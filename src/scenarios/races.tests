// Two commands at once, whose file operations are interleaved.
import server/scenarios { check_concurrent }
import ./machine { state, with_mixed_store }

test "two commands at once act as if one ran after the other" with scenarios {
  set_time_limit(120s)
  first = each("db put a 1", "db downgrade 1", "db scan")
  second = each("-r 2 db put a 2", "db downgrade 1", "-r 1 db check")
  with_mixed_store(() => check_concurrent(first, second, reads: state))
}

test "a hold and another command at once act as if one ran after the other" with scenarios {
  set_time_limit(120s)
  other = each("db put a 1", "db put a {"v".repeat(1000)}", "db downgrade 2", "db unhold")
  with_mixed_store(() => check_concurrent("db hold 1", other, reads: state))
}

test "a clear and another command at once act as if one ran after the other" with scenarios {
  set_time_limit(120s)
  other = each("db put a 1", "db scan", "db downgrade 1", "db hold 1", "db clear")
  with_mixed_store(() => check_concurrent("db clear", other, reads: state))
}
