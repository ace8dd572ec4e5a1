# Take Apart, Put Back

A repair manual editor for the terminal.
