# Status register fault latch
A daemon that latches the faults in a controller's status registers, and serves them to panels and loggers.
