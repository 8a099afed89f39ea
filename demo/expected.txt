The rider brakes with chatter in every mailbox. It's too late to stop log 1.
      130 us  trip_log 1   sent
      260 us  brake 1      sent
      390 us  speed 25     sent
      520 us  battery 80   sent
      650 us  trip_log 2   sent
      780 us  trip_log 3   sent

The speed falls faster than the bus can say so.
    1,050 us  speed 23     replaced
    1,075 us  speed 22     replaced
    1,100 us  speed 21     replaced
    1,130 us  speed 24     sent
    1,260 us  speed 20     sent

A puddle brings 20 ms of noise. The driver backs off, and stays on the wire.
   24,860 us  battery 79   sent

The brake keeps trying through 5 ms more. It's forced off, and comes back.
   44,690 us  brake 2      sent
   44,820 us  brake 3      sent
   44,950 us  trip_log 4   sent

In 100 ms of noise, each brake has 50 ms to leave. Only the fresh one does.
  110,000 us  brake 4      expired
  150,000 us  brake 5      expired
  163,290 us  brake 6      sent
