It is the oldest building on [[Located in::North Campus]].
