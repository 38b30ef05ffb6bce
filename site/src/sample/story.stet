// The sample's story. A shop's new release leaks database connections until the service runs out of
// memory. It's restarted and rolled back, and nobody notices that the mailer never starts again.
//
// In a message, $n is a small number, $N a large one, $i an id and $h a hash.

pub const minutes = 120

// Nothing is logged between these seconds.
pub const crash_second = 4471
pub const restart_second = 4724

// A message that recurs between two minutes of the story. `weight` says how often.
pub data Stream { from: Int = 0, until: Int = minutes, weight: Int, message: Text }

const pool_timeout = """
  ERROR [orders] could not place order $i for user=u$i
  java.sql.SQLTransientConnectionException: no connection available after $Nms
  \tat com.zaxxer.hikari.pool.HikariPool.getConnection(HikariPool.java:181)
  \tat shop.orders.OrderStore.save(OrderStore.java:88)
  \tat shop.orders.Checkout.placeOrder(Checkout.java:142)
  """

const refund_failure = """
  ERROR [payments] charge ch_$h has no order, refund failed
  shop.payments.RefundException: could not record refund
  \tat shop.payments.Refunds.issue(Refunds.java:57)
  Caused by: java.net.SocketTimeoutException: Read timed out
  \tat org.postgresql.core.PGStream.receiveChar(PGStream.java:467)
  \t... 14 more
  """

const out_of_memory = """
  FATAL [main] uncaught error in thread http-worker-41, shutting down
  java.lang.OutOfMemoryError: Java heap space
  \tat java.util.ArrayDeque.grow(ArrayDeque.java:150)
  \tat shop.http.RetryQueue.add(RetryQueue.java:33)
  """

pub const streams: List<Stream> = [
  Stream { weight: 900, message: "INFO  [http] GET /products/$i 200 in $nms trace=$h" },
  Stream { weight: 350, message: "INFO  [http] POST /carts/$h/items 201 in $nms" },
  Stream { weight: 450, message: "DEBUG [cache] hit for product:$i, age $ns" },
  Stream { weight: 60, message: "INFO  [auth] user=u$i signed in from 10.4.$n.$n" },
  Stream { weight: 4, message: "WARN  [http] client 10.4.$n.$n is over its rate limit" },
  Stream { until: 62, weight: 150, message: "INFO  [orders] placed order $i with $n items" },
  Stream { from: 80, weight: 170, message: "INFO  [orders] placed order $i with $n items" },
  Stream { weight: 120, message: "INFO  [payments] captured charge ch_$h in $nms" },
  Stream { until: 58, weight: 110, message: "INFO  [mailer] sent receipt for order $i" },
  Stream { until: 55, weight: 20, message: "INFO  [health] all checks passed in $nms" },
  Stream { from: 80, weight: 20, message: "INFO  [health] all checks passed in $nms" },
  Stream {
    from: 32,
    until: 91,
    weight: 130,
    message: "INFO  [loyalty] looked up $n points for user=u$i",
  },
  Stream {
    from: 38,
    until: 91,
    weight: 25,
    message: "WARN  [db] connection conn-$n not returned after $Nms, possible leak",
  },
  Stream {
    from: 47,
    until: 75,
    weight: 260,
    message: "WARN  [db] waited $Nms for a connection, $n threads queued",
  },
  Stream { from: 54, until: 75, weight: 130, message: pool_timeout },
  Stream {
    from: 55,
    until: 75,
    weight: 20,
    message: "ERROR [health] database check timed out after $Nms",
  },
  Stream {
    from: 61,
    until: 75,
    weight: 620,
    message: "WARN  [http] retrying request $h, attempt $n",
  },
  Stream { from: 65, until: 75, weight: 60, message: refund_failure },
  Stream {
    from: 70,
    until: 75,
    weight: 90,
    message: "WARN  [jvm] full GC paused all threads for $Nms",
  },
  Stream {
    from: 79,
    until: 85,
    weight: 600,
    message: "DEBUG [cache] cold, loading product:$i from the database",
  },
]

// What happens at just one second of the story.
pub const events: List<(Int, Text)> = [
  (600, "INFO  [cron] swept $n expired carts"),
  (1885, "INFO  [deploy] release 4.18.0 is live, with flag loyalty_points on"),
  (2400, "INFO  [cron] swept $n expired carts"),
  (3480, "ERROR [mailer] lost its lease on the outbox, worker disabled"),
  (4200, "INFO  [cron] swept $n expired carts"),
  (crash_second, out_of_memory),
  (restart_second, "INFO  [main] starting checkout 4.18.0, pid $N"),
  (restart_second, "INFO  [db] opened a pool of 40 connections"),
  (5460, "INFO  [deploy] rolled back to release 4.17.3"),
  (6000, "INFO  [cron] swept $n expired carts"),
]
