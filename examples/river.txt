# The River League, with a week to go
[standings]
Herons: 15
Red Kites: 15
Otters: 14
Badgers: 14
Voles: 13

[games]
Herons vs Red Kites: 2
Otters vs Herons
Red Kites vs Otters
Otters vs Badgers
Voles vs Otters
Badgers vs Voles
