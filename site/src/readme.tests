// README.md's example, which has to stay as it's written there.
import test_tabs { css }

import ./steps { bookmark, open_log, outline, tally }

with test_tabs

const example = """
  03:00:00 INFO served order 1
  03:00:01 INFO mailed receipt 1
  03:00:02 INFO served order 2
  03:00:03 INFO mailed receipt 2
  03:00:04 INFO served order 3
  03:00:05 ERROR order 4 failed
  java.sql.SQLException: no connection
      at shop.Pool.take(Pool.java:12)
  03:00:06 INFO served order 5
  03:00:07 ERROR order 6 failed
  java.sql.SQLException: no connection
      at shop.Cart.save(Cart.java:40)
  03:00:08 INFO served order 7
  """

test "the example folds and reports what README.md says" {
  tab = open_log(text: example)
  tab.click("Only new")
  expect outline(tab) == "1 2 [3] 6 7 8 [5]"
  expect tab.texts(css(".line:has(.new) .line-number")) == ["1", "2", "6"]
  expect tab.texts(css(".unfold")) == [
    "3 lines over 2 s 2 kinds, led by INFO served order *",
    "5 lines over 2 s 1 error 2 kinds, led by INFO served order *",
  ]
  expect tally(tab) == "5 visible + 8 folded = 13 lines"

  tab.click("Every line")
  bookmark(tab, "A", 3)
  bookmark(tab, "B", 13)
  expect tab.is_visible("1 kind of message began, and 1 stopped.")
  tab.click("Copy summary")
  expect tab.copied() == """
    From 03:00:02, line 3 to 03:00:08, line 13
    6 s, 11 lines

    Began:
    - ERROR order * failed | java.sql.SQLException: no connection (First at 03:00:05)

    Stopped:
    - INFO mailed receipt * (Last at 03:00:03, never seen again)

    """
}
