// script type, direction, engine type, cost, and whether it loses information
boolean <-> bool         0
number  <-> double       0
number  ->  float        1 lossy 16777217
number  ->  int          2 lossy 0.5
number  <-  float        0
number  <-  int          0
number  <-  int64_t      0 lossy 9007199254740993
number  ->  Variant      5
string  <-> String       1
string  <-> const char*  1
