# The compiler crashes on this one at hour 23.
allow hours 22-6
