This machine room is in the [[Located in::Turing Building]].
