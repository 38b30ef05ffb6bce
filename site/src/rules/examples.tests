// A short outage, small enough for tests to work out their answers by hand. It has 20 lines and 16
// entries. The kinds first appear at lines 1, 2, 6, 9 and 17, and a silence comes before line 17.
pub const short_outage = """
  2027-01-08 03:00:00 INFO served order 1 in 10ms
  2027-01-08 03:00:01 INFO mailed receipt 1
  2027-01-08 03:00:02 INFO served order 2 in 12ms
  2027-01-08 03:00:03 INFO served order 3 in 9ms
  2027-01-08 03:00:04 INFO mailed receipt 2
  2027-01-08 03:00:05 WARN pool is 90% full
  2027-01-08 03:00:06 INFO served order 4 in 800ms
  2027-01-08 03:00:07 INFO mailed receipt 3
  2027-01-08 03:00:08 ERROR order 5 failed
  java.sql.SQLException: no connection
  \tat shop.Pool.take(Pool.java:12)
  2027-01-08 03:00:09 ERROR order 6 failed
  java.sql.SQLException: no connection
  \tat shop.Cart.save(Cart.java:40)
  2027-01-08 03:00:10 INFO served order 7 in 900ms
  2027-01-08 03:00:11 WARN pool is 100% full
  2027-01-08 03:02:16 INFO started
  2027-01-08 03:02:17 INFO served order 8 in 11ms
  2027-01-08 03:02:18 INFO served order 9 in 10ms
  2027-01-08 03:02:19 INFO served order 10 in 8ms
  """
