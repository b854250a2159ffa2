# Compact Log Expander
A collector that turns tiny binary log records back into readable messages, using each firmware build's dictionary.
