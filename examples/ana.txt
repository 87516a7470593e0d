# Ana draws in ASCII, on one line.
+--nsubj--+ +----obj----+
|  +-aux-+| |    +-det-+|+----nmod----+
|  |     || |    |     |||   +--case-+|
v  v     || |    v     |v|   v       |v
I didn't  see    the   man   with   binoculars
